// Approving all the waiting sizes with one press.
import tasks
import test_tabs { BrowserTab, css }
import server/scenarios { TestClient, anonymous, wait }
import ../share/status { Verdict }
import ./helpers/designing { cast_on, rewriting, sent, set_sizes, sheet_of, sizes_of }
import ./helpers/reviewing { approving, deciding, pressing, statuses_of }
import ./helpers/screens { approve_buttons, changes_shown, errors_in }
import ./helpers/users { editor, joined }
import ./history
import ./main { play }
import ./patterns

with scenarios, test_tabs

// The decisions in a pattern's history, oldest first.
fn decisions_in(reader: TestClient, id: Str) -> List<Text> {
  reader.send(Server.history.page(id, "")).entries.reversed().filter_map(entry => {
    :decided(decided) = entry.event else return none
    some(Text("{entry.author} {decided.verdict.name} {decided.size_name}"))
  })
}

test "the approvals and their entries go in the order of the sizes, and not of their ids" {
  play(() => {
    (ann, eve) = (joined("ann"), editor("eve"))
    id = sent(ann)
    sizes = sizes_of(ann, id)
    set_sizes(ann, id, [sizes[2], sizes[0], sizes[1]])
    expect eve.send(pressing(eve, id)) == ["L", "S", "M"]
    expect decisions_in(ann, id) == ["eve approved L", "eve approved S", "eve approved M"]
    expect sheet_of(ann, id).reviews.all(it => it.editor == "eve" and it.note == "")
  })
}

test "a call that names a size which isn't waiting, or names one twice, approves nothing" {
  (rows, verdict, size_ids): (Str, Verdict?, List<Int>) = each(
    ("k16 (21, 24)", none, [0, 1, 2]),
    ("", none, [0]),
    ("Knit", :returned, [0, 1, 2]),
    ("Knit", :approved, [0, 1, 2]),
    ("Knit", none, [0, 7]),
    ("Knit", none, [0, 0]),
  )

  play(() => {
    (ann, eve) = (joined("ann"), editor("eve"))
    id = sent(ann, rows)
    if verdict is some(given) { eve.send(deciding(eve, id, 1, given, "Noted.")) }
    (before, decisions) = (sheet_of(eve, id), decisions_in(eve, id))
    expect eve.send(approving(before, size_ids)) fails e and e.code == "changed_elsewhere"
    expect sheet_of(eve, id) == before and decisions_in(eve, id) == decisions
  })
}

test "a late press is refused if one of its own sizes has changed, and leaves any other waiting" {
  play(() => {
    (ann, eve) = (joined("ann"), editor("eve"))
    id = sent(ann, "k16 (21, 24)")
    late = pressing(eve, id)
    _ = ann.send(rewriting(ann, id, 1, "k16 (20, 24), m1 0 (0, 1) times"))
    expect eve.send(late) fails e and e.code == "changed_elsewhere"
    expect statuses_of(ann, id) == [:waiting, :waiting, :waiting]

    _ = ann.send(rewriting(ann, id, 1, "k16 (20, 24)"))
    expect eve.send(late) == ["S", "L"]
    expect statuses_of(ann, id) == [:approved, :waiting, :approved]
  })
}

test "a late press doesn't pass over a return that it never showed, even once that has ended" {
  play(() => {
    (ann, eve, fay) = (joined("ann"), editor("eve"), editor("fay"))
    id = sent(ann, "k16 (20, 24)")
    late = pressing(eve, id)
    fay.send(deciding(fay, id, 1, :returned, "Too tight."))
    for row in ["k16 (21, 24)", "k16 (20, 24)"] { _ = ann.send(rewriting(ann, id, 1, row)) }
    expect eve.send(late) fails e and e.code == "changed_elsewhere"
    expect statuses_of(ann, id) == [:waiting, :corrected, :waiting]
  })
}

test "only an editor approves the waiting sizes, of someone else's pattern that's sent" {
  play(() => {
    (ann, eve) = (joined("ann"), editor("eve"))
    id = sent(ann)
    press = pressing(ann, id)
    expect ann.send(press) fails e and e.message == "Only an editor can approve or return a size."
    expect joined("bo").send(press) fails e and e.kind is :not_found
    expect anonymous().send(press) fails e and e.kind is :signed_out
    expect eve.send(pressing(eve, sent(eve))) fails e
      and e.message == "Another editor has to check your own pattern."
    ann.send(Server.patterns.set_sent(id, false))
    expect eve.send(press) fails e and e.kind is :not_found
  })
}

test "of a press and another editor's press or return at the same time, just one is saved" {
  is_return = each(true, false)
  play(() => {
    (ann, eve, fay) = (joined("ann"), editor("eve"), editor("fay"))
    simulate(only: [], () => {
      id = sent(ann)
      (press, returning) = (pressing(ann, id), deciding(ann, id, 1, :returned, "Too tight."))
      replies = tasks.map_index(2, i => match (i, is_return) {
        (0, _) => eve.post_call(press)
        (_, true) => fay.post_call(returning)
        (_, false) => fay.post_call(press)
      })

      winner = replies.find_where(reply => reply.status() == 200) else panic("neither was saved")
      expect replies[1 - winner].contains("changed_elsewhere")
      expected: List<Text> = if winner == 1 and is_return {
        ["fay returned M"]
      } else {
        ["S", "M", "L"].map(size => "{["eve", "fay"][winner]} approved {size}")
      }

      expect decisions_in(ann, id) == expected
    })
  })
}

test "a press's approvals and entries are saved together, even if the server crashes" {
  play(() => {
    (ann, eve) = (joined("ann"), editor("eve"))
    id = sent(ann)
    press = pressing(eve, id)
    _ = simulate(() => eve.post_call(press))
    saved = (statuses_of(ann, id).count(it => it is :approved), decisions_in(ann, id).size)
    expect saved == (0, 0) or saved == (3, 3)
  })
}

// ## Through the page

fn badges(tab: BrowserTab) -> List<Text> { tab.texts(css(".pattern-header .badge, .tile .badge")) }

test "one press approves every size, and makes the pattern ready" {
  play(() => {
    (ann, eve) = (joined("ann"), editor("eve"))
    id = sent(ann, "Knit\nPurl")
    expect approve_buttons(ann.open_tab("/patterns/{id}")) == []
    expect approve_buttons(eve.open_tab("/patterns/{id}/sizes/0")) == ["Approve S"]
    tab = eve.open_tab("/patterns/{id}")
    expect tab.texts(css(".pattern-header .row > *")) == ["Approve 3 sizes", "Review size S"]

    tab.click("Approve 3 sizes")
    expect tab.is_visible("Approved sizes S, M and L.") and tab.address() == "/patterns/{id}"
    expect badges(tab) == ["Ready", "Approved", "Approved", "Approved"]
    expect approve_buttons(tab) == []
    tab.click("History and comments")
    expect tab.texts(css(".deed")) == [
      "eve approved size L",
      "eve approved size M",
      "eve approved size S",
      "ann sent it to the editors",
    ]

    tab.click("Chart")
    expect tab.texts(css(".stage")) == ["Ready"]
  })
}

test "an editor has no button on their own pattern, or on one with no rows" {
  play(() => {
    (ann, eve) = (joined("ann"), editor("eve"))
    for id in [sent(eve), sent(ann, "")] {
      tab = eve.open_tab("/patterns/{id}")
      expect tab.is_visible("0 of 3 approved") and approve_buttons(tab) == []
    }
  })
}

test "the button leaves a size that fails" {
  play(() => {
    (ann, eve) = (joined("ann"), editor("eve"))
    id = sent(ann, "[k2, p2] to end")
    cast_on(ann, id, [16, 18, 24])
    tab = eve.open_tab("/patterns/{id}")
    tab.click("Approve 2 sizes")
    expect tab.is_visible("Approved sizes S and L.") and approve_buttons(tab) == []
    expect badges(tab) == ["With designer", "Approved", "Count fails", "Approved"]
  })
}

test "the button leaves another editor's approval and return" {
  play(() => {
    (ann, eve, fay) = (joined("ann"), editor("eve"), editor("fay"))
    id = sent(ann, "Knit\nPurl")
    eve.send(deciding(eve, id, 0, :approved, "Lovely"))
    eve.send(deciding(eve, id, 1, :returned, "Too tight."))
    before = sheet_of(ann, id).reviews
    tab = fay.open_tab("/patterns/{id}")
    tab.click("Approve 1 size")
    expect tab.is_visible("Approved size L.")
    expect badges(tab) == ["With designer", "Approved", "Returned", "Approved"]
    expect sheet_of(ann, id).reviews[..2] == before and before[0].note == "Lovely"
    expect decisions_in(ann, id) == ["eve approved S", "eve returned M", "fay approved L"]
  })
}

test "a correction cancels the button's approval of just the size that it changes" {
  play(() => {
    (ann, eve) = (joined("ann"), editor("eve"))
    id = sent(ann, "Knit\nPurl")
    eve.open_tab("/patterns/{id}").click("Approve 3 sizes")
    cast_on(ann, id, [16, 20, 28])
    expect eve.open_tab("/patterns/{id}/sizes/2").texts(css(".changes dd")) == ["24", "28"]
    tab = eve.open_tab("/patterns/{id}")
    expect badges(tab) == ["With editors", "Approved", "Approved", "Corrected"]
    tab.click("Approve 1 size")
    expect badges(tab) == ["Ready", "Approved", "Approved", "Approved"]
  })
}

test "a press whose reply is lost approves each size once, and says so" {
  play(() => {
    (ann, eve) = (joined("ann"), editor("eve"))
    id = sent(ann)
    tab = eve.open_tab("/patterns/{id}")
    tab.set_network(:lost_reply(1))
    tab.click("Approve 3 sizes")
    expect scenarios.becomes_true(45s, () => tab.is_visible("Approved sizes S, M and L."))
    expect decisions_in(ann, id).size == 3 and errors_in(tab) == []
  })
}

test "a double click approves each size once, with no warning" {
  play(() => {
    (ann, eve) = (joined("ann"), editor("eve"))
    id = sent(ann, "Knit\nPurl")
    tab = eve.open_tab("/patterns/{id}")
    tab.double_click("Approve 3 sizes")
    expect sheet_of(ann, id).stage is :ready and errors_in(tab) == []
    expect decisions_in(ann, id) == ["eve approved S", "eve approved M", "eve approved L"]
  })
}

// ## A size that's back as it was returned

test "the button leaves a size that's back as it was returned, and the screen says why" {
  play(() => {
    (ann, eve, fay) = (joined("ann"), editor("eve"), editor("fay"))
    id = sent(ann, "Knit\nPurl")
    eve.send(deciding(eve, id, 1, :returned, "Too tight"))
    for medium in [21, 20] { cast_on(ann, id, [16, medium, 24]) }
    tab = fay.open_tab("/patterns/{id}")
    expect approve_buttons(tab) == ["Approve 2 sizes"]
    expect tab.texts(css(".review-note blockquote")) == ["Too tight"]
    expect tab.has_text(css(".review-note"), "Size M is as it was when it was returned")

    // The server leaves it too, whatever a page asks for.
    expect fay.send(approving(sheet_of(fay, id), [0, 1, 2])) fails e
      and e.code == "changed_elsewhere"

    tab.click("Approve 2 sizes")
    expect tab.is_visible("Approved sizes S and L.") and approve_buttons(tab) == []
    expect badges(tab) == ["With editors", "Approved", "Corrected", "Approved"]
    tab.click("Review size M")
    tab.click("Approve M")
    expect sheet_of(ann, id).stage is :ready
  })
}

test "the button counts a returned size that's different, and an approved one that's changed back" {
  play(() => {
    (ann, eve, fay) = (joined("ann"), editor("eve"), editor("fay"))
    id = sent(ann, "Knit\nPurl")
    eve.send(deciding(eve, id, 1, :returned, "Too tight"))
    cast_on(ann, id, [16, 21, 24])
    first = fay.open_tab("/patterns/{id}")
    expect first.count(css(".review-note")) == 0
    first.click("Approve 3 sizes")
    expect sheet_of(ann, id).stage is :ready

    for large in [28, 24] { cast_on(ann, id, [16, 21, large]) }
    second = fay.open_tab("/patterns/{id}")
    second.click("Approve 1 size")
    expect second.is_visible("Approved size L.") and sheet_of(ann, id).stage is :ready
  })
}

test "an open screen leaves it out without a warning, and its own screen says it was changed back" {
  play(() => {
    (ann, eve, fay) = (joined("ann"), editor("eve"), editor("fay"))
    id = sent(ann, "Knit\nPurl")
    tab = eve.open_tab("/patterns/{id}")
    fay.send(deciding(fay, id, 1, :returned, "Too tight"))
    for medium in [21, 20] { cast_on(ann, id, [16, medium, 24]) }
    wait(15s)
    tab.click("Approve 2 sizes")
    expect statuses_of(ann, id) == [:approved, :corrected, :approved] and errors_in(tab) == []

    tab.click("Review size M")
    expect tab.texts(css(".review-note p"))[1..] == ["Its instructions have been corrected since."]
    expect tab.count(css(".review-note.warning")) == 0
    expect changes_shown(tab) == ([], ["The instructions were changed, and then changed back."])
  })
}

test "both people are shown the note, even if the size's count fails" {
  play(() => {
    (ann, eve) = (joined("ann"), editor("eve"))
    id = sent(ann, "k16 (21, 24)")
    eve.send(deciding(eve, id, 1, :returned, "One too many"))
    for medium in [21, 20] { cast_on(ann, id, [16, medium, 24]) }
    for reader in [ann, eve] {
      tab = reader.open_tab("/patterns/{id}")
      expect tab.is_visible("Size M: Count fails")
      expect tab.texts(css(".review-note.warning blockquote")) == ["One too many"]
      expect tab.has_text(css(".review-note"), "Size M is as it was when it was returned")
    }
  })
}

test "a returned size that's removed and added again is a new size" {
  play(() => {
    (ann, eve) = (joined("ann"), editor("eve"))
    id = sent(ann, "Knit\nPurl")
    eve.send(deciding(eve, id, 2, :returned, "Too tight"))
    anns = ann.open_tab("/patterns/{id}")
    for label in ["Sizes and cast-on", "Remove size 3", "Add a size"] { anns.click(label) }
    anns.type("Name of size 3", "L")
    anns.type("Cast-on for size 3", "24")
    anns.click("Save sizes")

    tab = eve.open_tab("/patterns/{id}?tab=history")
    expect tab.is_visible("Size L: To review") and approve_buttons(tab) == ["Approve 3 sizes"]
    expect tab.texts(css(".deed"))[..2]
      == ["ann changed size L, and removed size L", "eve returned size L"]
  })
}
