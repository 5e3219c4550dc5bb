import calls { Edit, Seen }
import test_tabs { css }
import server/scenarios { wait }
import ./account { joined }
import ./main { play }
import ./patterns { editor, sent, sheet_of }
import ./reviews { approve, deciding }
import ./rows { rewriting }

with scenarios

test "the history says who did what, and which approvals a correction canceled" with test_tabs {
  play(() => {
    (ann, eve) = (joined("ann"), editor("eve"))
    id = sent(ann, "k16 (20, 24)")
    approve(eve, id, [0, 2])
    eve.send(deciding(eve, id, 1, :returned, "Too tight."))
    _ = ann.send(rewriting(ann, id, 1, "k16 (20, 24), m1 0 (2, 2) times"))
    sizes = sheet_of(ann, id).design.sizes
    _ = ann.send(Server.patterns.change_sizes(id, Edit.of(sizes, sizes[1..])))

    tab = ann.open_tab("/patterns/{id}")
    tab.click("History and comments")
    tab.click("Add the comment")
    expect tab.is_visible("Write a comment first.")
    tab.type("Comment", "Better now?")
    tab.click("Add the comment")
    expect tab.texts(css(".deed")) == [
      "ann commented",
      "ann removed size S",
      "ann changed sizes M and L",
      "eve returned size M",
      "eve approved size L",
      "eve approved size S",
      "ann sent it to the editors",
    ]
    expect tab.texts(css(".history .warning")) == ["That canceled the approval of size L."]
    expect tab.texts(css(".history blockquote")) == ["Better now?", "Too tight."]
  })
}

test "a long history comes in pages, and has only its own pattern's entries" with test_tabs {
  play(() => {
    ann = joined("ann")
    (id, _) = (sent(ann), sent(ann))
    for number in 1..=51 { ann.send(Server.history.comment(id, "{number}")) }
    tab = ann.open_tab("/patterns/{id}?tab=history")
    expect tab.count(css(".deed")) == 50
    tab.click("Older")
    expect tab.texts(css("blockquote")) == ["1"] and tab.count(css(".deed")) == 2
  })
}

test "a history is closed to whoever can't see its pattern" {
  play(() => {
    (ann, bo, eve) = (joined("ann"), joined("bo"), editor("eve"))
    id = sent(ann)
    eve.send(Server.history.comment(id, "Lovely."))
    expect bo.send(Server.history.page(id, "")) fails e and e.kind is :not_found
    expect bo.send(Server.history.comment(id, "Hello.")) fails e and e.kind is :not_found

    ann.send(Server.patterns.set_sent(id, false))
    expect eve.send(Server.history.page(id, "")) fails e and e.kind is :not_found
    expect ann.send(Server.history.page(id, "")).entries.map(entry => entry.event)
      == [:taken_back, :commented("Lovely."), :sent]
  })
}

test "an approval that's canceled while its pattern is taken back is still recorded" {
  play(() => {
    (ann, eve) = (joined("ann"), editor("eve"))
    id = sent(ann, "k16 (20, 24)")
    approve(eve, id)
    ann.send(Server.patterns.set_sent(id, false))
    _ = ann.send(rewriting(ann, id, 1, "k16 (20, 25)"))
    expect ann.send(Server.history.page(id, "")).entries[0].event is :corrected(correction)
      and correction.canceled == ["L"]
  })
}
