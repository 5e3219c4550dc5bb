import test_tabs { css }
import server/scenarios { TestClient }
import ./helpers/designing {
  adding, recounting, removing, repeating, resizing, rewriting, sent, sheet_of, sizes_of, started,
  typing, written,
}
import ./helpers/users { editor, joined, signed_in }
import ./main { play }
import ./rows
import ./sheets

with scenarios

fn cast_ons(designer: TestClient, id: Str) -> List<Text> {
  sizes_of(designer, id).map(size => "{size.name} {size.cast_on}")
}

test "a designer starts a pattern, and is told what's wrong with its sizes" with test_tabs {
  play(() => {
    ann = joined("ann")
    tab = ann.open_tab("/")
    tab.click("New pattern")
    tab.type("Title", "Fen Hat")
    tab.type("Issue", "Spring")
    tab.click("Remove size 1")
    tab.type("Cast-on for size 1", "80")
    tab.type("Cast-on for size 2", "0")
    tab.click("Start the pattern")
    expect tab.is_visible("Cast on from 1 to 9,999 stitches.")

    tab.type("Cast-on for size 2", "96")
    tab.type("Name of size 2", "m")
    tab.click("Start the pattern")
    expect tab.has_text(css("form"), "each with a name of its own.")

    tab.type("Name of size 2", "L")
    tab.click("Start the pattern")
    expect tab.texts(css("h1")) == ["Fen Hat"] and tab.is_visible("By ann · Spring")
    expect cast_ons(ann, tab.address().strip_prefix("/patterns/") else "") == ["M 80", "L 96"]
  })
}

test "a designer changes the details, and adds and moves a size" with test_tabs {
  play(() => {
    ann = joined("ann")
    id = started(ann)
    tab = ann.open_tab("/patterns/{id}")
    tab.click("More")
    tab.click("Edit details")
    tab.type("Title", "Cap")
    tab.click("Save details")
    expect tab.texts(css("h1")) == ["Cap"]

    tab.click("Sizes and cast-on")
    tab.click("Add a size")
    tab.type("Name of size 4", "M+")
    tab.type("Cast-on for size 4", "22")
    tab.press_in("Move size 4", "space")
    tab.press("arrowup")
    tab.press("space")
    tab.click("Save sizes")
    expect cast_ons(ann, id) == ["S 16", "M 20", "M+ 22", "L 24"]
  })
}

test "editors see a pattern from when it's sent until it's taken back" with test_tabs {
  play(() => {
    (ann, eve) = (joined("ann"), editor("eve"))
    id = written(ann)
    tab = ann.open_tab("/patterns/{id}")
    expect eve.send(Server.sheets.one(id)) fails e and e.kind is :not_found

    tab.click("Send to the editors")
    eves = eve.open_tab("/patterns/{id}")
    expect eves.is_visible("With editors")
    expect not eves.is_visible(each("Edit row 1", "Build a row", "Sizes and cast-on", "More"))

    tab.click("More")
    tab.click("Take back as a draft")
    scenarios.wait(15s)
    expect eves.is_visible("There's no such pattern, or it isn't open to you.")
  })
}

test "only a draft can be deleted, and not from a screen that's out of date" with test_tabs {
  play(() => {
    ann = joined("ann")
    id = sent(ann)
    deleting = Server.patterns.delete(id, Seen.of(sheet_of(ann, id).edited_at))
    expect ann.send(deleting) fails e and e.message.contains("Take it back before you delete it.")

    ann.send(Server.patterns.set_sent(id, false))
    scenarios.wait(1s)
    ann.send(adding(id, "k1"))
    expect ann.send(deleting) fails e and e.code == "changed_elsewhere"

    tab = ann.open_tab("/patterns/{id}")
    tab.click("More")
    tab.click("Delete pattern")
    tab.click("Delete")
    expect tab.address() == "/"
    expect ann.send(Server.sheets.one(id)) fails e and e.kind is :not_found
  })
}

test "nobody but its designer can change a pattern, whatever they call" {
  play(() => {
    ann = joined("ann")
    id = sent(ann)
    ann.send(repeating(ann, id, 3))
    before = sheet_of(ann, id)
    (sizes, row) = (before.design.sizes, before.design.rows[0])
    renaming = Edit.of(before.details, Details { title: "Mine" })
    refusals = [
      (joined("bo"), "There's no such pattern"),
      (editor("eve"), "Only a pattern's designer can change it."),
      (signed_in("admin"), "Only a pattern's designer can change it."),
    ]

    for (other, reason) in refusals {
      replies = [
        other.post_call(Server.patterns.change_details(id, renaming)),
        other.post_call(resizing(before, sizes.reversed())),
        other.post_call(Server.patterns.set_sent(id, false)),
        other.post_call(Server.patterns.delete(id, Seen.of(before.edited_at))),
        other.post_call(adding(id, "k1")),
        other.post_call(repeating(ann, id, 1)),
        other.post_call(recounting(ann, id, [2, 2, 2])),
        other.post_call(removing(ann, id)),
        other.post_call(typing(ann, id, "k1")),
        other.post_call(rewriting(ann, id, 1, "k1")),
        other.post_call(Server.rows.move(id, row.id, none)),
        other.post_call(Server.rows.delete(id, Seen.of(row))),
      ]

      expect replies.all(reply => reply.contains(reason))
    }

    expect sheet_of(ann, id) == before
  })
}
