import test_tabs { BrowserTab, css }
import server/scenarios { TestClient, wait }
import ./account { joined }
import ./main { play }
import ./patterns { editor, sent }
import ./reviews { approve, deciding }
import ./rows { rewriting, written }

with scenarios, test_tabs

// Returns Ann and Eve. Ann has a ready pattern, one that's under way and a draft, and Bo has one
// that's back with him.
fn magazine() -> (TestClient, TestClient) {
  (ann, bo, eve) = (joined("ann"), joined("bo"), editor("eve"))
  approve(eve, sent(ann, title: "Beret"))
  cowl = sent(ann, "k16 (20, 24)", title: "Cowl")
  approve(eve, cowl, [0, 1])
  _ = ann.send(rewriting(ann, cowl, 1, "k16 (20, 24), m1 0 (1, 0) times"))
  _ = written(ann, "k16 (20, 25)", title: "Afghan")
  mitts = sent(bo, "k16 (20, 25)", title: "Mitts")
  approve(eve, mitts, [0])
  eve.send(deciding(eve, mitts, 1, :returned, "Too tight."))
  (ann, eve)
}

fn figures(tab: BrowserTab) -> List<Text> { tab.texts(css(".stats dd")) }

test "an editor's chart has every size of each sent pattern, with their work first" {
  play(() => {
    tab = magazine().1.open_tab("/")
    expect tab.texts(css(".pattern-link")) == ["Cowl", "Mitts", "Beret"]
    expect tab.texts(css(".stage")) == ["With editors", "With designer", "Ready"]
    expect figures(tab) == ["1 of 3", "5 of 9", "2", "2"]
    for label in [
      "Cowl, size S: Approved",
      "Cowl, size M: Corrected",
      "Cowl, size L: To review",
      "Mitts, size M: Returned",
      "Mitts, size L: Count fails",
    ] {
      expect tab.is_visible(label)
    }

    expect tab.count(css(".swatch.success")) == 5
    tab.click("Cowl, size L: To review")
    expect tab.is_visible("Approve L")
  })
}

test "a designer's chart has only their own patterns, and its figures leave out drafts" {
  play(() => {
    tab = magazine().0.open_tab("/")
    expect tab.texts(css(".pattern-link")) == ["Cowl", "Afghan", "Beret"]
    expect tab.is_visible("Afghan, size S: Adds up")
      and tab.is_visible("Afghan, size L: Count fails")
    expect figures(tab) == ["1 of 2", "4 of 6", "2", "0"]
  })
}

test "the figures follow a search or a filter" {
  play(() => {
    eve = magazine().1
    expect figures(eve.open_tab("/?search=bo")) == ["0 of 1", "1 of 3", "0", "2"]
    expect figures(eve.open_tab("/?filter=row.stage:ready")) == ["1 of 1", "3 of 3", "0", "0"]
  })
}

test "an open chart follows other people's work, and lists an editor's own pattern once" {
  play(() => {
    (ann, eve) = (joined("ann"), editor("eve"))
    tab = eve.open_tab("/")
    expect tab.is_visible("Nothing on the needles yet")
    _ = sent(eve, title: "Shawl")
    id = sent(ann)
    approve(eve, id)
    wait(15s)
    expect tab.texts(css(".stage")) == ["With editors", "Ready"]

    _ = ann.send(rewriting(ann, id, 3, "k12 (15, 19)"))
    wait(15s)
    expect tab.texts(css(".stage")) == ["With editors", "With designer"]
  })
}

test "a pattern that's sent with no rows is all to correct" {
  play(() => {
    ann = joined("ann")
    _ = sent(ann, "")
    tab = ann.open_tab("/")
    expect figures(tab) == ["0 of 1", "0 of 3", "0", "3"] and tab.is_visible("Hat, size S: No rows")
  })
}
