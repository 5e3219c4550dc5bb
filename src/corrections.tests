// What the designer is told before a correction, and what the editor is shown after it.
import calls { Edit, Seen }
import test_tabs { css }
import server/scenarios
import ../share/design { Row }
import ./helpers/designing { adding, rewriting, rows_of, sent, set_sizes, sizes_of }
import ./helpers/reviewing { approve, statuses_of }
import ./helpers/screens { changes_shown }
import ./helpers/users { editor, joined }
import ./main { play }
import ./rows

with scenarios, test_tabs

test "a designer is told which approvals a correction will cancel, and it cancels those" {
  play(() => {
    (ann, eve) = (joined("ann"), editor("eve"))
    id = sent(ann)
    approve(eve, id, [0, 1])
    tab = ann.open_tab("/patterns/{id}")
    tab.click("Edit row 3")
    tab.type("Size L, stitch 1", "19")
    expect tab.count(css(".at-stake")) == 0
    tab.type("Size M, stitch 1", "16")
    expect tab.is_visible("This cancels the approval of size M.")
    tab.click("Save the row")
    expect statuses_of(ann, id) == [:approved, :miscounted, :miscounted]
  })
}

test "they're also told before they add, move or delete a row, or change a size" {
  play(() => {
    (ann, eve) = (joined("ann"), editor("eve"))
    id = sent(ann)
    approve(eve, id)
    tab = ann.open_tab("/patterns/{id}")
    tab.click("Build a row")
    tab.click("Worked in M")
    expect tab.is_visible("This cancels the approval of sizes S and L.")
    tab.click("Cancel")

    tab.click("Sizes and cast-on")
    tab.type("Cast-on for size 3", "28")
    expect tab.is_visible("This cancels the approval of size L.")
    tab.click("Cancel")

    tab.click("More for row 2")
    tab.click(each("Move up", "Delete row"))
    expect tab.is_visible("This cancels the approval of sizes S, M and L.")
    tab.click("Cancel")
    expect statuses_of(ann, id) == [:approved, :approved, :approved]
  })
}

test "they're told as they type rows, unless what they've typed would be refused" {
  play(() => {
    (ann, eve) = (joined("ann"), editor("eve"))
    id = sent(ann, "Knit\nPurl")
    approve(eve, id)
    tab = ann.open_tab("/patterns/{id}")
    tab.click("Add these rows")
    expect tab.is_visible("Type at least one row.")

    first = "Rep last row 0 (1, 0) more times"
    tab.type("Or type or paste rows", first)
    expect tab.texts(css(".at-stake")) == ["This cancels the approval of size M."]
    tab.type("Or type or paste rows", "{first}\nk1, p1 to end")
    expect tab.texts(css(".at-stake")) == []
    tab.type("Or type or paste rows", "{first}\nKnit\nRep last row twice more")
    expect tab.texts(css(".at-stake")) == ["This cancels the approval of sizes S, M and L."]

    for label in ["Add these rows", "Remove the repeat of row 2", "Remove"] { tab.click(label) }
    expect tab.texts(css("td .notation"))[1..]
      == ["k to end", "p to end", "k to end", "Repeat row 3 twice more"]
  })
}

test "an editor is shown what has changed in a size since it was approved" {
  play(() => {
    (ann, eve) = (joined("ann"), editor("eve"))
    id = sent(ann)
    approve(eve, id)
    _ = ann.send(rewriting(ann, id, 3, "k12 (15, 17), kfb 0 (0, 1) times"))
    tab = eve.open_tab("/patterns/{id}/sizes/2")
    expect tab.is_visible("Its instructions have changed since, which canceled that approval.")
    expect tab.texts(css(".changes del")) == ["k18"]
      and tab.texts(css(".changes ins")) == ["k17, kfb"]
    tab.click("Size M: Approved")
    expect tab.count(css(".changes")) == 0
  })
}

test "a changed row is shown with its number, and no other is marked" {
  play(() => {
    (ann, eve) = (joined("ann"), editor("eve"))
    id = sent(ann, "k16 (20, 24)\np16 (20, 24)\n".repeat(30))
    approve(eve, id)
    _ = ann.send(rewriting(ann, id, 37, "k1, p14 (18, 22), k1"))
    expect changes_shown(eve.open_tab("/patterns/{id}/sizes/0"))
      == (["Row 37 was changed"], ["k16", "k1, p14, k1"])
  })
}

test "added and removed rows go by today's numbers, and renumbered ones aren't shown" {
  play(() => {
    (ann, eve) = (joined("ann"), editor("eve"))
    id = sent(ann, "k16 (20, 24)\np16 (20, 24)\n[k2, p2] 4 (5, 6) times\n[p1, k1] 8 (10, 12) times")
    approve(eve, id)
    ann.send(adding(id, "sl1, k23", before: rows_of(ann, id)[0].id))
    (top, purls) = (copy rows_of(ann, id)[0], copy rows_of(ann, id)[2])
    only_large = Edit.of(top.row, Row { ..top.row, is_worked: [false, false, true] })
    _ = ann.send(Server.rows.change(id, Seen.of([0, 1, 2]), top.id, only_large))
    ann.send(Server.rows.delete(id, Seen.of(purls)))

    tab = eve.open_tab("/patterns/{id}/sizes/0")
    expect changes_shown(tab) == (["A row was removed after row 2"], ["p16"])
    expect tab.texts(css(".row-number")) == ["2", "3", "4"]
    tab.click("Size L: Corrected")
    expect changes_shown(tab)
      == (["Row 1 was added", "A row was removed after row 2"], ["sl1, k23", "p24"])
  })
}

test "a new name, cast-on or note is shown, and so is the loss of the first row" {
  play(() => {
    (ann, eve) = (joined("ann"), editor("eve"))
    id = sent(ann, "p16 (20, 24)\n[k2, p2] 4 (5, 6) times. Note: Loosely.")
    approve(eve, id)
    _ = ann.send(rewriting(ann, id, 2, "[k2, p2] 4 (5, 6) times. Note: Tightly."))
    ann.send(Server.rows.delete(id, Seen.of(rows_of(ann, id)[0])))
    var sizes = sizes_of(ann, id)
    (sizes[0].name, sizes[0].cast_on) = ("XS", 12)
    set_sizes(ann, id, sizes)

    (headings, texts) = changes_shown(eve.open_tab("/patterns/{id}/sizes/0"))
    expect headings == [
      "The size was renamed",
      "The cast-on was changed",
      "A row was removed after the cast-on",
      "Row 1 was changed",
    ]
    expect texts[..5] == ["S", "XS", "16", "12", "p16"]
    expect texts[5..] == ["[k2, p2] 4 times. Note: Loosely.", "[k2, p2] 4 times. Note: Tightly."]
  })
}

test "a correction that's undone marks no row" {
  play(() => {
    (ann, eve) = (joined("ann"), editor("eve"))
    id = sent(ann, "k16 (20, 24)")
    approve(eve, id)
    for row in ["p16 (20, 24)", "k16 (20, 24)"] { _ = ann.send(rewriting(ann, id, 1, row)) }
    expect changes_shown(eve.open_tab("/patterns/{id}/sizes/0"))
      == ([], ["The instructions were changed, and then changed back."])
  })
}

test "no screen breaks while a designer and an editor press things at random" {
  set_time_limit(3m)
  play(() => {
    (ann, eve) = (joined("ann"), editor("eve"))
    id = sent(ann)
    approve(eve, id, [0])
    (anns, eves) = (ann.open_tab("/patterns/{id}"), eve.open_tab("/patterns/{id}/sizes/1"))
    if each(true, false) { anns.click("Edit row 2") }
    for _ in 0..5 {
      anns.run_random_steps(12)
      eves.run_random_steps(4)
    }
  })
}
