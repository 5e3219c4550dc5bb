// What the designer is told before a correction, and what the editor is shown after it.
import test_tabs { css }
import server/scenarios
import ./account { joined }
import ./main { play }
import ./patterns { editor, sent }
import ./reviews { approve, statuses_of }
import ./rows { rewriting }

with scenarios, test_tabs

test "a designer is told which approvals a correction will cancel, and it cancels those" {
  play(() => {
    (ann, eve) = (joined("ann"), editor("eve"))
    id = sent(ann)
    approve(eve, id, [0, 1])
    tab = ann.open_tab("/patterns/{id}")
    tab.click("Edit row 3")
    tab.type("Size L, stitch 1", "19")
    expect tab.count(css(".at-stake")) == 0
    tab.type("Size M, stitch 1", "16")
    expect tab.is_visible("This cancels the approval of size M.")
    tab.click("Save the row")
    expect statuses_of(ann, id) == [:approved, :miscounted, :miscounted]
  })
}

test "they're also told before they add, move or delete a row, or change a size" {
  play(() => {
    (ann, eve) = (joined("ann"), editor("eve"))
    id = sent(ann)
    approve(eve, id)
    tab = ann.open_tab("/patterns/{id}")
    tab.click("Build a row")
    tab.click("Worked in M")
    expect tab.is_visible("This cancels the approval of sizes S and L.")
    tab.click("Cancel")

    tab.click("Sizes and cast-on")
    tab.type("Cast-on for size 3", "28")
    expect tab.is_visible("This cancels the approval of size L.")
    tab.click("Cancel")

    tab.click("More for row 2")
    tab.click(each("Move up", "Delete row"))
    expect tab.is_visible("This cancels the approval of sizes S, M and L.")
    tab.click("Cancel")
    expect statuses_of(ann, id) == [:approved, :approved, :approved]
  })
}

test "an editor is shown what has changed in a size since it was approved" {
  play(() => {
    (ann, eve) = (joined("ann"), editor("eve"))
    id = sent(ann)
    approve(eve, id)
    _ = ann.send(rewriting(ann, id, 3, "k12 (15, 17), kfb 0 (0, 1) times"))
    tab = eve.open_tab("/patterns/{id}/sizes/2")
    expect tab.is_visible("Its instructions have changed since, which canceled that approval.")
    expect tab.texts(css(".changes del")) == ["k18"]
      and tab.texts(css(".changes ins")) == ["k17, kfb"]
    tab.click("Size M: Approved")
    expect tab.count(css(".changes")) == 0
  })
}

test "no screen breaks while a designer and an editor press things at random" {
  set_time_limit(3m)
  play(() => {
    (ann, eve) = (joined("ann"), editor("eve"))
    id = sent(ann)
    approve(eve, id, [0])
    (anns, eves) = (ann.open_tab("/patterns/{id}"), eve.open_tab("/patterns/{id}/sizes/1"))
    if each(true, false) { anns.click("Edit row 2") }
    for _ in 0..5 {
      anns.run_random_steps(12)
      eves.run_random_steps(4)
    }
  })
}
