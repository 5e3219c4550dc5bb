import calls { Edit }
import test_tabs { BrowserTab, css }
import server/scenarios { TestClient, kill, start }
import ./helpers/designing { rewriting, sent, set_sizes, sheet_of, sizes_of, written }
import ./helpers/reviewing { approve, deciding, statuses_of }
import ./helpers/users { editor, invited, joined }
import ./main { play }
import ./pattern { Details }
import ./patterns
import ./roles { Role }

with scenarios

test "the history says who did what, and which approvals a correction canceled" with test_tabs {
  play(() => {
    (ann, eve) = (joined("ann"), editor("eve"))
    id = sent(ann, "k16 (20, 24)")
    approve(eve, id, [0, 2])
    eve.send(deciding(eve, id, 1, :returned, "Too tight."))
    _ = ann.send(rewriting(ann, id, 1, "k16 (20, 24), m1 0 (2, 2) times"))
    set_sizes(ann, id, sizes_of(ann, id)[1..])

    tab = ann.open_tab("/patterns/{id}")
    tab.click("History and comments")
    tab.click("Add the comment")
    expect tab.is_visible("Write a comment first.")
    tab.type("Comment", "Better now?")
    tab.click("Add the comment")
    expect tab.texts(css(".deed")) == [
      "ann commented",
      "ann removed size S",
      "ann changed sizes M and L",
      "eve returned size M",
      "eve approved size L",
      "eve approved size S",
      "ann sent it to the editors",
    ]
    expect tab.texts(css(".history .warning")) == ["That canceled the approval of size L."]
    expect tab.texts(css(".history blockquote")) == ["Better now?", "Too tight."]
  })
}

test "a long history comes in pages, and has only its own pattern's entries" with test_tabs {
  play(() => {
    ann = joined("ann")
    (id, _) = (sent(ann), sent(ann))
    for number in 1..=51 { ann.send(Server.history.comment(id, "{number}")) }
    tab = ann.open_tab("/patterns/{id}?tab=history")
    expect tab.count(css(".deed")) == 50
    tab.click("Older")
    expect tab.texts(css("blockquote")) == ["1"] and tab.count(css(".deed")) == 2
  })
}

test "a history is closed to whoever can't see its pattern" {
  play(() => {
    (ann, bo, eve) = (joined("ann"), joined("bo"), editor("eve"))
    id = sent(ann)
    eve.send(Server.history.comment(id, "Lovely."))
    expect bo.send(Server.history.page(id, "")) fails e and e.kind is :not_found
    expect bo.send(Server.history.comment(id, "Hello.")) fails e and e.kind is :not_found

    ann.send(Server.patterns.set_sent(id, false))
    expect eve.send(Server.history.page(id, "")) fails e and e.kind is :not_found
    expect ann.send(Server.history.page(id, "")).entries.map(entry => entry.event)
      == [:taken_back, :commented("Lovely."), :sent]
  })
}

test "an approval that's canceled while its pattern is taken back is still recorded" {
  play(() => {
    (ann, eve) = (joined("ann"), editor("eve"))
    id = sent(ann, "k16 (20, 24)")
    approve(eve, id)
    ann.send(Server.patterns.set_sent(id, false))
    _ = ann.send(rewriting(ann, id, 1, "k16 (20, 25)"))
    expect ann.send(Server.history.page(id, "")).entries[0].event is :corrected(correction)
      and correction.canceled == ["L"]
  })
}

// ## Changes to the details

fn set_details(designer: TestClient, id: Str, details: Details) {
  change = Edit.of(sheet_of(designer, id).details, details)
  _ = designer.send(Server.patterns.change_details(id, change))
}

fn events_of(reader: TestClient, id: Str) -> List<Event> {
  reader.send(Server.history.page(id, "")).entries.map(entry => entry.event)
}

// Gives each detail that the history lists, and then the old and new text of each.
fn details_shown(tab: BrowserTab) -> (List<Text>, List<Text>) {
  (tab.texts(css(".text-change strong")), tab.texts(css(".text-change dd")))
}

test "one save makes one entry, with the details that it changed" with test_tabs {
  play(() => {
    (ann, eve) = (joined("ann"), editor("eve"))
    id = written(ann)
    set_details(ann, id, Details { title: "Hat", description: "4 mm needles" })
    ann.send(Server.patterns.set_sent(id, true))
    approve(eve, id)
    tab = ann.open_tab("/patterns/{id}?tab=history")
    for _ in 0..2 {
      tab.click("More")
      tab.click("Edit details")
      tab.type("Issue", "Spring")
      tab.type("Description", "6 mm needles")
      tab.click("Save details")
      expect tab.texts(css(".deed"))[..2] == ["ann changed the details", "eve approved size L"]
    }

    set_details(ann, id, sheet_of(ann, id).details)
    expect events_of(eve, id).size == 5 and sheet_of(eve, id).stage is :ready
    expect details_shown(tab)
      == (["Issue", "Description"], ["nothing", "Spring", "4 mm needles", "6 mm needles"])
  })
}

test "a draft's new title is recorded only once it has a decision on it" with test_tabs {
  play(() => {
    (ann, eve) = (joined("ann"), editor("eve"))
    id = written(ann)
    set_details(ann, id, Details { title: "Cap" })
    ann.send(Server.patterns.set_sent(id, true))
    expect events_of(eve, id) == [:sent]

    approve(eve, id, [0])
    ann.send(Server.patterns.set_sent(id, false))
    set_details(ann, id, Details { title: "Beret" })
    ann.send(Server.patterns.set_sent(id, true))
    kill()
    start([])
    expect details_shown(eve.open_tab("/patterns/{id}?tab=history"))
      == (["Title"], ["Cap", "Beret"])
    expect statuses_of(eve, id)[0] is :approved
  })
}

test "the longest description is recorded whole, before any decision too" with test_tabs {
  play(() => {
    ann = joined("ann")
    (id, long) = (sent(ann), "wool ".repeat(199) + "socks")
    set_details(ann, id, Details { title: "Hat", description: long })
    set_details(ann, id, Details { title: "Hat" })
    expect details_shown(ann.open_tab("/patterns/{id}?tab=history")).1
      == [long, "nothing", "nothing", long]
  })
}

// ## Telling the designer from the editors

// Who did what, newest first, with any mark just before the entry that it's on.
fn marks_and_deeds(tab: BrowserTab) -> List<Text> { tab.texts(css(".history .badge, .deed")) }

test "a designer who has an editor's name is marked as the designer" with test_tabs {
  play(() => {
    (stranger, eve) = (joined("mal", shown_as: "eve"), editor("eve"))
    id = sent(stranger, "Knit\nPurl")
    stranger.send(Server.history.comment(id, "Checked, fine to approve."))
    eve.send(Server.history.comment(id, "Not yet."))
    for reader in [stranger, eve] {
      expect marks_and_deeds(reader.open_tab("/patterns/{id}?tab=history"))
        == ["eve commented", "Designer", "eve commented", "Designer", "eve sent it to the editors"]
    }
  })
}

test "whatever their name or role, just the designer's entries begin with a mark" with test_tabs {
  set_time_limit(5m)

  // These copy the mark, turn the line round, push it aside and break it.
  name = each(Text("Designer"), "\u{2069}\u{202e}eve", "W".repeat(100), "eve\u{2028}\n\u{2029}x")
  role = each(Role.designer, Role.editor)
  play(() => {
    (designer, _) = invited("ann", role, shown_as: name)
    (eve, _) = invited("eve", :editor, shown_as: name)
    id = sent(designer, "Knit")
    approve(eve, id, [0])
    _ = designer.send(rewriting(designer, id, 1, "Purl"))
    for author in [eve, designer] { author.send(Server.history.comment(id, "Fine.")) }
    eve.send(deciding(eve, id, 0, :returned, "Too tight."))
    set_details(designer, id, Details { title: "Cap" })
    for is_sent in [false, true] { designer.send(Server.patterns.set_sent(id, is_sent)) }

    tab = eve.open_tab("/patterns/{id}?tab=history")
    tab.resize(390, 800)
    for index, marks in [1, 1, 1, 0, 1, 0, 1, 0, 1] {
      entry: Text = ".history li:nth-child({index + 1})"
      expect tab.texts(css("{entry} .badge")) == List.filled(marks, Text("Designer"))
      if marks == 0 { continue }
      mark = tab.bounding_box(css("{entry} .badge"))
      expect mark.x == tab.bounding_box(css("{entry} > div")).x
      expect not mark.overlaps(tab.bounding_box(css("{entry} .deed")))
    }
  })
}
