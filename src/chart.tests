import sim
import tasks
import test_tabs { BrowserTab, css }
import server/backend { fake_user }
import server/private_rows { Private }
import server/scenarios { TestClient, wait }
import ../share/status { Verdict }
import ./account { joined }
import ./main { play }
import ./pattern { Pattern, decision_on, design_of, hat }
import ./patterns { editor, sent }
import ./reviews { approve, deciding }
import ./rows { rewriting, written }

with scenarios, test_tabs

// Returns Ann and Eve. Ann has a ready pattern, one that's under way and a draft, and Bo has one
// that's back with him.
fn magazine() -> (TestClient, TestClient) {
  (ann, bo, eve) = (joined("ann"), joined("bo"), editor("eve"))
  approve(eve, sent(ann, title: "Beret"))
  cowl = sent(ann, "k16 (20, 24)", title: "Cowl")
  approve(eve, cowl, [0, 1])
  _ = ann.send(rewriting(ann, cowl, 1, "k16 (20, 24), m1 0 (1, 0) times"))
  _ = written(ann, "k16 (20, 25)", title: "Afghan")
  mitts = sent(bo, "k16 (20, 25)", title: "Mitts")
  approve(eve, mitts, [0])
  eve.send(deciding(eve, mitts, 1, :returned, "Too tight."))
  (ann, eve)
}

fn figures(tab: BrowserTab) -> List<Text> { tab.texts(css(".stats dd")) }

test "an editor's chart has every size of each sent pattern, with their work first" {
  play(() => {
    tab = magazine().1.open_tab("/")
    expect tab.texts(css(".pattern-link")) == ["Cowl", "Mitts", "Beret"]
    expect tab.texts(css(".stage")) == ["With editors", "With designer", "Ready"]
    expect figures(tab) == ["1 of 3", "5 of 9", "2", "2"]
    for label in [
      "Cowl, size S: Approved",
      "Cowl, size M: Corrected",
      "Cowl, size L: To review",
      "Mitts, size M: Returned",
      "Mitts, size L: Count fails",
    ] {
      expect tab.is_visible(label)
    }

    expect tab.count(css(".swatch.success")) == 5
    tab.click("Cowl, size L: To review")
    expect tab.is_visible("Approve L")
  })
}

test "a designer's chart has only their own patterns, and its figures leave out drafts" {
  play(() => {
    tab = magazine().0.open_tab("/")
    expect tab.texts(css(".pattern-link")) == ["Cowl", "Afghan", "Beret"]
    expect tab.is_visible("Afghan, size S: Adds up")
      and tab.is_visible("Afghan, size L: Count fails")
    expect figures(tab) == ["1 of 2", "4 of 6", "2", "0"]
  })
}

test "the figures follow a search or a filter" {
  play(() => {
    eve = magazine().1
    expect figures(eve.open_tab("/?search=bo")) == ["0 of 1", "1 of 3", "0", "2"]
    expect figures(eve.open_tab("/?filter=row.stage:ready")) == ["1 of 1", "3 of 3", "0", "0"]
  })
}

test "an open chart follows other people's work, and lists an editor's own pattern once" {
  play(() => {
    (ann, eve) = (joined("ann"), editor("eve"))
    tab = eve.open_tab("/")
    expect tab.is_visible("Nothing on the needles yet")
    _ = sent(eve, title: "Shawl")
    id = sent(ann)
    approve(eve, id)
    wait(15s)
    expect tab.texts(css(".stage")) == ["With editors", "Ready"]

    _ = ann.send(rewriting(ann, id, 3, "k12 (15, 19)"))
    wait(15s)
    expect tab.texts(css(".stage")) == ["With editors", "With designer"]
  })
}

test "a pattern that's sent with no rows is all to correct" {
  play(() => {
    ann = joined("ann")
    _ = sent(ann, "")
    tab = ann.open_tab("/")
    expect figures(tab) == ["0 of 1", "0 of 3", "0", "3"] and tab.is_visible("Hat, size S: No rows")
  })
}

// ## What it costs
// A pattern stays on the chart for good, and the chart is worked out again after every save.

// How far the editors have got with a pattern. None means that they haven't decided on a size.
data Progress { verdicts: (Verdict?, Verdict?, Verdict?), is_corrected: Bool, is_sent: Bool }

fn pattern_of(row_count: Size, progress: Progress) -> Pattern {
  written = "k8, p8 (12, 16)\n".repeat(row_count)
  var pattern = hat(written)
  (small, medium, large) = progress.verdicts
  for size_id, choice in [small, medium, large] {
    verdict = choice else continue
    pattern.decide(size_id, decision_on(pattern, size_id, verdict))
  }

  if progress.is_corrected {
    pattern = pattern.corrected(design_of("p16 (20, 24)\n{written}"), Moment.epoch())
  }

  Pattern { ..pattern, is_sent: progress.is_sent }
}

fn catalog(pattern: Pattern, copies: Size) -> State {
  var db = State {}
  for id in 0..copies { db.patterns.insert("{id}", Private("ann", pattern)) }
  db
}

test "the chart never needs room for more than a few patterns' rows" (progress: Progress) {
  pattern = pattern_of(50, progress)
  one_pattern = sim.bytes_allocated(() => { _ = catalog(pattern, 1) })
  (db, ann) = (catalog(pattern, 40), fake_user("ann"))
  limits = tasks.Limits { memory: 10 * one_pattern }
  expect tasks.isolated(limits: limits, () => rows(ann, db).size) == 40
}

test "once every size is decided, a long pattern costs the chart no more than a short one" (
  verdicts: (Verdict, Verdict, Verdict),
  is_sent: Bool,
) {
  progress = Progress {
    verdicts: (verdicts.0, verdicts.1, verdicts.2),
    is_corrected: false,
    is_sent,
  }

  costs = [20, 60].map(row_count => {
    (db, ann) = (catalog(pattern_of(row_count, progress), 2), fake_user("ann"))
    sim.bytes_allocated(() => { _ = rows(ann, db) })
  })

  expect costs[1] == costs[0]
}
