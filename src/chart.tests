import sim
import tasks
import test_tabs { BrowserTab, css }
import server/backend { fake_user }
import server/private_rows { Private }
import server/scenarios { TestClient, kill, start, wait }
import ../share/status { Verdict }
import ./helpers/designing { rewriting, sent, sheet_of, written }
import ./helpers/reviewing { approve, deciding }
import ./helpers/samples { decision_on, design_of, hat }
import ./helpers/users { editor, invited, joined }
import ./main { play }
import ./pattern { Pattern }
import ./patterns
import ./people

with scenarios, test_tabs

// Returns Ann and Eve. Ann has a ready pattern, one that's under way and a draft, and Bo has one
// that's back with him.
fn magazine() -> (TestClient, TestClient) {
  (ann, bo, eve) = (joined("ann"), joined("bo"), editor("eve"))
  approve(eve, sent(ann, title: "Beret"))
  cowl = sent(ann, "k16 (20, 24)", title: "Cowl")
  approve(eve, cowl, [0, 1])
  _ = ann.send(rewriting(ann, cowl, 1, "k16 (20, 24), m1 0 (1, 0) times"))
  _ = written(ann, "k16 (20, 25)", title: "Afghan")
  mitts = sent(bo, "k16 (20, 25)", title: "Mitts")
  approve(eve, mitts, [0])
  eve.send(deciding(eve, mitts, 1, :returned, "Too tight."))
  (ann, eve)
}

fn figures(tab: BrowserTab) -> List<Text> { tab.texts(css(".stats dd")) }

test "an editor's chart has every size of each sent pattern, with their work first" {
  play(() => {
    tab = magazine().1.open_tab("/")
    expect tab.texts(css(".pattern-link")) == ["Cowl", "Mitts", "Beret"]
    expect tab.texts(css(".stage")) == ["With editors", "With designer", "Ready"]
    expect figures(tab) == ["1 of 3", "5 of 9", "2", "2"]
    for label in [
      "Cowl, size S: Approved",
      "Cowl, size M: Corrected",
      "Cowl, size L: To review",
      "Mitts, size M: Returned",
      "Mitts, size L: Count fails",
    ] {
      expect tab.is_visible(label)
    }

    expect tab.count(css(".swatch.success")) == 5
    tab.click("Cowl, size L: To review")
    expect tab.is_visible("Approve L")
  })
}

test "a designer's chart has only their own patterns, and its figures leave out drafts" {
  play(() => {
    tab = magazine().0.open_tab("/")
    expect tab.texts(css(".pattern-link")) == ["Cowl", "Afghan", "Beret"]
    expect tab.is_visible("Afghan, size S: Adds up")
      and tab.is_visible("Afghan, size L: Count fails")
    expect figures(tab) == ["1 of 2", "4 of 6", "2", "0"]
  })
}

test "the figures follow a search or a filter" {
  play(() => {
    eve = magazine().1
    expect figures(eve.open_tab("/?search=bo")) == ["0 of 1", "1 of 3", "0", "2"]
    expect figures(eve.open_tab("/?filter=row.stage:ready")) == ["1 of 1", "3 of 3", "0", "0"]
  })
}

test "an open chart follows other people's work, and lists an editor's own pattern once" {
  play(() => {
    (ann, eve) = (joined("ann"), editor("eve"))
    tab = eve.open_tab("/")
    expect tab.is_visible("Nothing on the needles yet")
    _ = sent(eve, title: "Shawl")
    id = sent(ann)
    approve(eve, id)
    wait(15s)
    expect tab.texts(css(".stage")) == ["With editors", "Ready"]

    _ = ann.send(rewriting(ann, id, 3, "k12 (15, 19)"))
    wait(15s)
    expect tab.texts(css(".stage")) == ["With editors", "With designer"]
  })
}

test "a pattern that's sent with no rows is all to correct" {
  play(() => {
    ann = joined("ann")
    _ = sent(ann, "")
    tab = ann.open_tab("/")
    expect figures(tab) == ["0 of 1", "0 of 3", "0", "3"] and tab.is_visible("Hat, size S: No rows")
  })
}

// ## Disabled designers

const box = "Show disabled designers' patterns"

fn titles(tab: BrowserTab) -> List<Text> { tab.texts(css(".pattern-link")) }

test "a disabled designer's patterns leave the chart and its totals, unless they're ready" {
  play(() => {
    ((ann, ann_id), bo, eve) = (invited("ann"), joined("bo"), editor("eve"))
    approve(eve, sent(ann, title: "Beret"))
    cowl = sent(ann, title: "Cowl")
    _ = sent(ann, "k1", title: "Junk")
    _ = sent(bo, title: "Mitts")
    (tab, before) = (eve.open_tab("/"), sheet_of(eve, cowl))
    everything: List<Text> = ["1 of 4", "3 of 12", "6", "3"]
    expect figures(tab) == everything and not tab.is_checked(box)

    eve.send(Server.people.set_disabled(ann_id, true))
    wait(15s)
    expect titles(tab) == ["Mitts", "Beret"] and figures(tab) == ["1 of 2", "3 of 6", "3", "0"]
    expect sheet_of(eve, cowl) == before

    tab.click(box)
    expect titles(tab) == ["Cowl", "Mitts", "Junk", "Beret"] and figures(tab) == everything
    tab.click("Cowl")
    tab.back()
    expect tab.is_checked(box) and figures(tab) == everything
    tab.click(box)
    expect titles(tab) == ["Mitts", "Beret"]

    eve.send(Server.people.set_disabled(ann_id, false))
    wait(15s)
    expect figures(tab) == everything and not tab.is_checked(box)
  })
}

test "an empty chart offers the box, which shows no draft, and a hidden pattern can be approved" {
  play(() => {
    ((ann, ann_id), eve) = (invited("ann"), editor("eve"))
    _ = sent(ann, title: "Cowl")
    _ = written(ann, title: "Afghan")

    // This one has every size approved, but it's a draft again.
    withdrawn = sent(ann, title: "Beret")
    approve(eve, withdrawn)
    ann.send(Server.patterns.set_sent(withdrawn, false))
    eve.send(Server.people.set_disabled(ann_id, true))
    kill()
    start([])

    tab = eve.open_tab("/")
    expect titles(tab) == []
    tab.click(box)
    expect titles(tab) == ["Cowl"]
    tab.click("Cowl")
    for name in ["S", "M", "L"] {
      tab.click("Size {name}: To review")
      tab.click("Approve {name}")
    }

    tab.click("Chart")
    expect titles(tab) == ["Cowl"] and not tab.is_checked(box)
  })
}

test "a designer isn't offered the box, and gains nothing by asking for it" {
  play(() => {
    ((ann, ann_id), bo) = (invited("ann"), joined("bo"))
    _ = sent(ann, title: "Cowl")
    _ = sent(bo, title: "Mitts")
    editor("eve").send(Server.people.set_disabled(ann_id, true))
    tab = bo.open_tab("/?show_disabled=true")
    expect titles(tab) == ["Mitts"] and not tab.is_visible(box)
  })
}

test "unticking the box on a later page shows what's left" {
  play(() => {
    ((ann, ann_id), eve) = (invited("ann"), editor("eve"))
    for _ in 0..25 { _ = sent(ann, title: "Junk") }
    _ = sent(eve, title: "Shawl")
    eve.send(Server.people.set_disabled(ann_id, true))
    tab = eve.open_tab("/?show_disabled=true&page=2")
    expect titles(tab) == ["Shawl"]
    tab.click(box)
    expect titles(tab) == ["Shawl"] and figures(tab)[0] == "0 of 1"
  })
}

// ## What it costs
// A pattern stays on the chart for good, and the chart is worked out again after every save.

// How far the editors have got with a pattern. None means that they haven't decided on a size.
data Progress { verdicts: (Verdict?, Verdict?, Verdict?), is_corrected: Bool, is_sent: Bool }

fn pattern_of(row_count: Size, progress: Progress) -> Pattern {
  written = "k8, p8 (12, 16)\n".repeat(row_count)
  var pattern = hat(written)
  (small, medium, large) = progress.verdicts
  for size_id, choice in [small, medium, large] {
    verdict = choice else continue
    pattern.decide(size_id, decision_on(pattern, size_id, verdict))
  }

  if progress.is_corrected {
    pattern = pattern.corrected(design_of("p16 (20, 24)\n{written}"), Moment.epoch())
  }

  Pattern { ..pattern, is_sent: progress.is_sent }
}

fn catalog(pattern: Pattern, copies: Size) -> State {
  var db = State {}
  for id in 0..copies { db.patterns.insert("{id}", Private("ann", pattern)) }
  db
}

test "the chart never needs room for more than a few patterns' rows" (progress: Progress) {
  pattern = pattern_of(50, progress)
  one_pattern = sim.bytes_allocated(() => { _ = catalog(pattern, 1) })
  (db, ann) = (catalog(pattern, 40), fake_user("ann"))
  limits = tasks.Limits { memory: 10 * one_pattern }
  expect tasks.isolated(limits: limits, () => rows(ann, db).size) == 40
}

test "once every size is decided, a long pattern costs the chart no more than a short one" (
  verdicts: (Verdict, Verdict, Verdict),
  is_sent: Bool,
) {
  progress = Progress {
    verdicts: (verdicts.0, verdicts.1, verdicts.2),
    is_corrected: false,
    is_sent,
  }

  costs = [20, 60].map(row_count => {
    (db, ann) = (catalog(pattern_of(row_count, progress), 2), fake_user("ann"))
    sim.bytes_allocated(() => { _ = rows(ann, db) })
  })

  expect costs[1] == costs[0]
}

test "a long pattern that's left off costs the chart no more than a short one" (
  progress: Progress,
) {
  costs = [20, 60].map(row_count => {
    var db = catalog(pattern_of(row_count, progress), 2)
    db.disabled.insert("ann", ())

    // A made-up user can't be an editor, and a designer's chart goes through the same code.
    ann = fake_user("ann")
    sim.bytes_allocated(() => { _ = rows(ann, db) })
  })

  expect costs[1] == costs[0]
}
