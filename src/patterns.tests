import test_tabs { css }
import server/scenarios { TestClient }
import ./account { joined }
import ./main { play }
import ./pattern { three_sizes }
import ./sheets { Sheet }

with scenarios

// Starts a pattern in the sizes S, M and L, which cast on 16, 20 and 24, and returns its id.
pub fn started(designer: TestClient, title: Str = "Hat") -> Text {
  new = NewPattern { details: Details { title }, sizes: three_sizes() }
  designer.send(Server.patterns.create(new))
}

pub fn sheet_of(reader: TestClient, id: Str) -> Sheet { reader.send(Server.sheets.one(id)) }

fn cast_ons(designer: TestClient, id: Str) -> List<Text> {
  sheet_of(designer, id).design.sizes.map(size => "{size.name} {size.cast_on}")
}

test "a designer starts a pattern, and is told what's wrong with its sizes" with test_tabs {
  play(() => {
    ann = joined("ann")
    tab = ann.open_tab("/")
    tab.click("New pattern")
    tab.type("Title", "Fen Hat")
    tab.type("Issue", "Spring")
    tab.click("Remove size 1")
    tab.type("Cast-on for size 1", "80")
    tab.type("Cast-on for size 2", "0")
    tab.click("Start the pattern")
    expect tab.is_visible("Cast on from 1 to 9,999 stitches.")

    tab.type("Cast-on for size 2", "96")
    tab.type("Name of size 2", "m")
    tab.click("Start the pattern")
    expect tab.has_text(css("form"), "each with a name of its own.")

    tab.type("Name of size 2", "L")
    tab.click("Start the pattern")
    expect tab.texts(css("h1")) == ["Fen Hat"] and tab.is_visible("By ann · Spring")
    expect cast_ons(ann, tab.address().strip_prefix("/patterns/") else "") == ["M 80", "L 96"]
  })
}

test "a designer changes the details, and adds and moves a size" with test_tabs {
  play(() => {
    ann = joined("ann")
    id = started(ann)
    tab = ann.open_tab("/patterns/{id}")
    tab.click("More")
    tab.click("Edit details")
    tab.type("Title", "Cap")
    tab.click("Save details")
    expect tab.texts(css("h1")) == ["Cap"]

    tab.click("Sizes and cast-on")
    tab.click("Add a size")
    tab.type("Name of size 4", "M+")
    tab.type("Cast-on for size 4", "22")
    tab.press_in("Move size 4", "space")
    tab.press("arrowup")
    tab.press("space")
    tab.click("Save sizes")
    expect cast_ons(ann, id) == ["S 16", "M 20", "M+ 22", "L 24"]
  })
}

test "another designer can't see or change a pattern" {
  play(() => {
    (id, bo) = (started(joined("ann")), joined("bo"))
    renaming = Edit.of(Details { title: "Hat" }, Details { title: "Mine" })
    expect bo.send(Server.sheets.one(id)) fails e and e.kind is :not_found
    expect bo.send(Server.patterns.change_details(id, renaming)) fails e and e.kind is :not_found
  })
}
