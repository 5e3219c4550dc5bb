import calls { Edit }
import tasks
import test_tabs { css }
import server/scenarios { anonymous, kill, start, wait }
import ../share/design { Row }
import ../share/status { Status }
import ./helpers/designing {
  adding, cast_on, rewriting, rows_of, sent, set_sizes, sheet_of, sizes_of,
}
import ./helpers/reviewing { approve, deciding, statuses_of }
import ./helpers/screens { errors_in }
import ./helpers/users { editor, invited, joined, signed_in }
import ./main { play }
import ./pattern { Details }
import ./patterns
import ./people
import ./rows

with scenarios

test "a size that fails is refused, returned, corrected and then approved" {
  play(() => {
    (ann, eve) = (joined("ann"), editor("eve"))
    id = sent(ann, "k16 (21, 24)")
    approve(eve, id, [0, 2])
    expect eve.send(deciding(eve, id, 1, :approved)) fails e
      and e.message.contains("doesn't add up")
    expect eve.send(deciding(eve, id, 1, :returned, " ")) fails e and e.field == "note"
    eve.send(deciding(eve, id, 1, :returned, "One too many."))
    expect sheet_of(ann, id).stage is :with_designer

    _ = ann.send(rewriting(ann, id, 1, "k16 (20, 24)"))
    expect statuses_of(ann, id) == [:approved, :corrected, :approved]
    approve(eve, id, [1])
    kill()
    start([])
    expect sheet_of(ann, id).stage is :ready
  })
}

test "each kind of correction cancels just the sizes that it changes" {
  play(() => {
    (ann, eve) = (joined("ann"), editor("eve"))
    id = sent(ann, "k16 (20, 24)\nk16 (20, 24)\nk0 (0, 1), k16 (20, 23)")
    approve(eve, id)

    // Rows 2 and 3 only differ in L, so swapping them changes nothing in S or M.
    ann.send(Server.rows.move(id, rows_of(ann, id)[1].id, none))
    expect statuses_of(ann, id) == [:approved, :approved, :corrected]

    cast_on(ann, id, [18, 20, 24])
    details = sheet_of(ann, id).details
    _ = ann.send(Server.patterns.change_details(id, Edit.of(details, Details { title: "Cap" })))
    expect statuses_of(ann, id) == [:miscounted, :approved, :corrected]

    ann.send(Server.rows.delete(id, Seen.of(rows_of(ann, id)[0])))
    expect statuses_of(ann, id) == [:miscounted, :corrected, :corrected]
  })
}

test "a return and its note outlast corrections to other sizes, and being taken back" {
  play(() => {
    (ann, eve) = (joined("ann"), editor("eve"))
    id = sent(ann, "k16 (20, 24)")
    for size_id in [0, 2] {
      eve.send(deciding(eve, id, size_id, :returned, "Too tight."))
    }

    ann.send(Server.patterns.set_sent(id, false))
    _ = ann.send(rewriting(ann, id, 1, "k16 (20, 24), m1 0 (2, 2) times"))
    ann.send(Server.patterns.set_sent(id, true))
    expect statuses_of(eve, id) == [:returned, :waiting, :corrected]
    expect sheet_of(ann, id).reviews.map(it => (it.size_id, it.note, it.outdated is none))
      == [(0, "Too tight.", true), (2, "Too tight.", false)]
  })
}

test "a decision is refused if its own size has changed, but not if another has" {
  play(() => {
    (ann, eve) = (joined("ann"), editor("eve"))
    id = sent(ann, "k16 (20, 24)")
    verdict = each(Verdict.approved, Verdict.returned)
    (small, large) = (deciding(eve, id, 0, :approved), deciding(eve, id, 2, verdict, "Noted."))
    _ = ann.send(rewriting(ann, id, 1, "k16 (20, 24), m1 0 (0, 1) times"))
    eve.send(small)
    expect eve.send(large) fails e and e.code == "changed_elsewhere"
    expect statuses_of(ann, id) == [:approved, :waiting, :waiting]
  })
}

test "a size that has been removed, or a pattern that has been taken back, can't be decided on" {
  play(() => {
    (ann, eve) = (joined("ann"), editor("eve"))
    id = sent(ann)
    (small, large) = (deciding(eve, id, 0, :approved), deciding(eve, id, 2, :approved))
    set_sizes(ann, id, sizes_of(ann, id)[..2])
    expect eve.send(large) fails e and e.message == "The designer has removed that size."
    ann.send(Server.patterns.set_sent(id, false))
    expect eve.send(small) fails e and e.kind is :not_found
  })
}

test "only an editor decides, and not on a pattern of their own" {
  play(() => {
    (ann, eve) = (joined("ann"), editor("eve"))
    anns = deciding(ann, sent(ann), 0, each(Verdict.approved, Verdict.returned), "Fine.")
    expect ann.send(anns) fails e and e.message == "Only an editor can approve or return a size."
    expect joined("bo").send(anns) fails e and e.kind is :not_found
    expect anonymous().send(anns) fails e and e.kind is :signed_out
    expect eve.send(deciding(eve, sent(eve), 0, :approved)) fails e
      and e.message == "Another editor has to check your own pattern."
  })
}

test "of two editors who decide at once, one is told of the other, and can then overrule them" {
  play(() => {
    (ann, editors) = (joined("ann"), [editor("eve"), editor("fay")])
    simulate(only: [], () => {
      id = sent(ann)
      verdicts = [Verdict.approved, Verdict.returned]
      decisions = verdicts.map(verdict => deciding(ann, id, 0, verdict, "See row 1."))
      replies = tasks.map_index(2, i => editors[i].post_call(decisions[i]))
      expect replies.count(reply => reply.status() == 200) == 1
      loser =
        replies.find_where(reply => reply.contains("changed_elsewhere")) else panic("none lost")
      expect sheet_of(ann, id).reviews[0].verdict == verdicts[1 - loser]

      editors[loser].send(deciding(ann, id, 0, verdicts[loser], "I disagree."))
      expect sheet_of(ann, id).reviews[0].verdict == verdicts[loser]
    })
  })
}

test "an approval that races a correction never outlasts it" {
  play(() => {
    (ann, eve) = (joined("ann"), editor("eve"))
    simulate(only: [], () => {
      id = sent(ann)
      (approving, correcting) = (deciding(eve, id, 0, :approved), adding(id, "p12 (15, 18)"))
      replies = tasks.map_index(2, i => if i == 0 {
        eve.post_call(approving)
      } else {
        ann.post_call(correcting)
      })

      was_first = replies[0].status() == 200
      expect replies[1].status() == 200 and (was_first or replies[0].contains("changed_elsewhere"))
      expect statuses_of(ann, id)[0] == if was_first { Status.corrected } else { Status.waiting }
    })
  })
}

test "a correction and its cancellation are saved together, even if the server crashes" {
  play(() => {
    (ann, eve) = (joined("ann"), editor("eve"))
    id = sent(ann, "k16 (20, 24)")
    approve(eve, id)
    correcting = rewriting(ann, id, 1, "k16 (21, 24)")
    _ = simulate(() => ann.post_call(correcting))
    is_corrected = rows_of(ann, id)[0].row.parts[0].steps[0].counts[1] == 21
    medium: Status = if is_corrected { :miscounted } else { :approved }
    expect statuses_of(ann, id) == [:approved, medium, :approved]
  })
}

test "an editor who is demoted can no longer decide, but their approvals stand" {
  play(() => {
    (ann, (eve, eve_id)) = (joined("ann"), invited("eve", :editor))
    id = sent(ann)
    approve(eve, id, [0])
    medium = deciding(eve, id, 1, :approved)
    signed_in("admin").send(Server.people.set_role(eve_id, :designer))
    expect eve.send(medium) fails e and e.kind is :not_found
    expect statuses_of(ann, id) == [:approved, :waiting, :waiting]
  })
}

// ## Through the page

test "a size's screen has only its own rows and numbers" with test_tabs {
  play(() => {
    ann = joined("ann")
    id = sent(ann, "k1\n[k2, k2tog] 4 (5, 6) times\nk12 (15, 17), m1 0 (2, 0) times")
    first = copy rows_of(ann, id)[0]
    only_small = Row { ..first.row, is_worked: [true, false, false] }
    _ = ann.send(
      Server.rows.change(id, Seen.of([0, 1, 2]), first.id, Edit.of(first.row, only_small))
    )

    tab = ann.open_tab("/patterns/{id}")
    expect tab.texts(css(".tile small"))
      == ["0 of 3 approved", "Fails at row 1", "20 → 17 sts", "Fails at row 3"]
    tab.click("Size M: To review")
    expect tab.texts(css(".row-number")) == ["2", "3"]
    expect tab.texts(css(".notation")) == ["Cast on 20", "[k2, k2tog] 5 times", "k15, m1 twice"]
    expect tab.texts(css(".used")) == ["20", "15"]
    expect tab.texts(css(".count")) == ["20", "−5 15", "+2 17"]
    expect not tab.is_visible("Approve M")
  })
}

test "an editor goes through the sizes, and the designer sees what they say" with test_tabs {
  play(() => {
    (ann, eve) = (joined("ann"), editor("eve"))
    id = sent(ann, "k16 (21, 24)")
    (anns, tab) = (ann.open_tab("/patterns/{id}"), eve.open_tab("/patterns/{id}"))
    expect not anns.is_visible("Review size S") and not tab.is_visible("Correct size M")
    tab.click("Review size S")
    expect tab.is_visible("Next to review: L")
    tab.click("Return S")
    expect tab.is_visible("Tell the designer what to correct.")
    tab.click("Approve S")
    tab.click("Next to review: L")
    tab.click("Approve L")
    tab.click("Size M: Count fails")
    expect tab.is_disabled("Approve M")
    tab.click("Return M")

    wait(15s)
    expect anns.texts(css(".tile .badge")) == ["Approved", "Returned", "Approved"]
    expect anns.is_visible("2 of 3 approved") and anns.is_visible("eve returned size M")
    expect anns.texts(css("blockquote")) == ["Row 1 uses 21 stitches, but the cast-on leaves 20."]
  })
}

test "an approval whose reply is lost isn't reported as a clash with itself" with test_tabs {
  play(() => {
    (ann, eve) = (joined("ann"), editor("eve"))
    tab = eve.open_tab("/patterns/{sent(ann)}/sizes/0")
    tab.set_network(:lost_reply(1))
    tab.click("Approve S")
    wait(45s)
    expect tab.is_visible("eve approved size S") and errors_in(tab) == []
    expect tab.count(css(".review-note.success")) == 1 and tab.count(css(".changes")) == 0
  })
}

test "a size's screen stays with its size when others go, and says so when it goes" with test_tabs {
  play(() => {
    (ann, eve) = (joined("ann"), editor("eve"))
    id = sent(ann)
    (medium, large) =
      (eve.open_tab("/patterns/{id}/sizes/1"), eve.open_tab("/patterns/{id}/sizes/2"))
    set_sizes(ann, id, sizes_of(ann, id)[2..])
    wait(15s)
    expect medium.is_visible("This pattern no longer has that size.")
    expect large.is_visible("Cast on 24")
    large.click("Approve L")
    expect sheet_of(ann, id).stage is :ready
  })
}
