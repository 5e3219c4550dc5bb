import tasks
import test_tabs { BrowserTab, css }
import server/scenarios
import ../share/design { GarmentSize }
import ../share/reading
import ./helpers/designing {
  adding, rewriting, row_texts, rows_of, set_sizes, sizes_of, started, typing, written,
}
import ./helpers/screens { counts_in }
import ./helpers/users { joined }
import ./main { play }

with scenarios

test "rows are added, changed, moved and deleted" {
  play(() => {
    ann = joined("ann")
    id = written(ann, "k1\nk4")
    ann.send(adding(id, "k2\nk3", before: rows_of(ann, id)[1].id))
    _ = ann.send(rewriting(ann, id, 3, "p3"))
    expect row_texts(ann, id) == ["k1", "k2", "p3", "k4"]

    rows = rows_of(ann, id)
    ann.send(Server.rows.move(id, rows[0].id, rows[3].id))
    ann.send(Server.rows.move(id, rows[1].id, none))
    ann.send(Server.rows.delete(id, Seen.of(rows[3])))
    expect row_texts(ann, id) == ["p3", "k1", "k2"]
  })
}

test "a screen that's out of date can't overwrite or delete a row that has changed" {
  play(() => {
    ann = joined("ann")
    id = written(ann, "k1")
    (seen, late) = (copy rows_of(ann, id)[0], rewriting(ann, id, 1, "k3"))
    _ = ann.send(rewriting(ann, id, 1, "k2"))
    expect ann.send(late) fails e and e.code == "changed_elsewhere"
    expect ann.send(Server.rows.delete(id, Seen.of(seen))) fails e and e.code == "changed_elsewhere"

    ann.send(Server.rows.delete(id, Seen.of(rows_of(ann, id)[0])))
    expect ann.send(late) fails e and e.message == "That row has been deleted."
  })
}

test "numbers that were written for other sizes are refused" {
  play(() => {
    ann = joined("ann")
    id = written(ann, "k1")
    too_few = Server.rows.add(id, Seen.of([0, 1, 2]), none, reading.read_lines("k1", 2).rows)
    expect ann.send(too_few) fails e and e.message.starts_with("Give a number for each")

    late = rewriting(ann, id, 1, "k1 (2, 3)")
    set_sizes(ann, id, sizes_of(ann, id).reversed())
    expect ann.send(adding(id, "k1 (2, 3)")) fails e and e.message.contains("sizes have changed")
    expect ann.send(late) fails e and e.message.contains("sizes have changed")
  })
}

test "of two tabs that add the 300th row at once, one is told that the pattern is full" {
  play(() => {
    ann = joined("ann")
    id = written(ann, "k1\n".repeat(299))
    replies = tasks.map_index(2, _ => ann.post_call(adding(id, "p1")))
    expect replies.count(reply => reply.contains("A pattern can have up to 300 rows.")) == 1
    expect rows_of(ann, id).size == 300
  })
}

test "a typed repeat is refused if the rows above it have changed, and a typed row isn't" {
  play(() => {
    ann = joined("ann")
    id = written(ann, "k1\nk2")
    (repeat, row) = (typing(ann, id, "Rep last row once more"), typing(ann, id, "k3"))
    ann.send(Server.rows.move(id, rows_of(ann, id)[0].id, none))
    expect ann.send(repeat) fails e and e.message.contains("rows have changed")
    ann.send(row)
    expect row_texts(ann, id) == ["k2", "k1", "k3"]
  })
}

test "tabs that act at once can't repeat a row twice, or go over 2,000 rows" {
  play(() => {
    ann = joined("ann")
    id = written(ann, "Knit")
    repeat = typing(ann, id, "Rep last row 1998 more times")
    repeated = tasks.map_index(2, _ => ann.post_call(repeat))
    expect repeated.count(reply => reply.contains("can't overlap")) == 1
    added = tasks.map_index(2, _ => ann.post_call(adding(id, "Purl")))
    expect added.count(reply => reply.contains("would work 2,001 rows")) == 1
  })
}

// ## Through the page

test "a designer builds a row, and sees it checked in each size as they go" with test_tabs {
  play(() => {
    ann = joined("ann")
    id = started(ann)
    tab = ann.open_tab("/patterns/{id}")
    tab.click("Build a row")
    expect tab.texts(css(".uses .slot")) == ["16 ✓", "20 ✓", "24 ✓"]

    tab.click("Decrease")
    tab.click("Increase")
    tab.type("Size S, stitch 1", "2")
    tab.click("Same in every size for stitch 1")
    tab.click("Repeat")
    tab.type("Stitch 4.2", "ssk")
    tab.type("Size L, repeat 4", "4")
    expect tab.texts(css(".on-needle .slot")) == ["16", "20", "24"]
    expect tab.texts(css(".uses .slot")) == ["16 ✓", "16 4 left over", "28 4 short"]
    expect tab.texts(css(".leaves .slot")) == ["12", "12", "20"]

    tab.click("Plain stitches")
    tab.click("Remove stitch 3")
    tab.click("Worked in L")
    tab.click("Add the row")
    expect row_texts(ann, id) == ["k2, k2tog, [k2, ssk twice] 2 (2, 4) times, k0 (4, 0)"]
    expect counts_in(tab) == ["16 | 20 | 24", "−5 11 | −5 15 | skip"]
  })
}

test "a designer corrects a number, but not to a blank or one that's too big" with test_tabs {
  play(() => {
    ann = joined("ann")
    tab = ann.open_tab("/patterns/{written(ann, "k2tog 8 (10, 12) times\nk8 (11, 12)")}")
    tab.click("Edit row 2")
    expect tab.texts(css(".uses .slot")) == ["8 ✓", "11 1 short", "12 ✓"]
    tab.type("Size M, stitch 1", each("", "10000"))
    tab.click("Save the row")
    expect tab.count(css(".field-error")) == 1

    tab.type("Size M, stitch 1", "10")
    tab.click("Save the row")
    expect counts_in(tab)[2] == "8 | 10 | 12" and tab.count(css(".failures")) == 0
  })
}

test "a designer builds open parts, and sees them checked" with test_tabs {
  play(() => {
    ann = joined("ann")
    id = started(ann)
    tab = ann.open_tab("/patterns/{id}")
    tab.click("Build a row")
    tab.click("Work instruction 1 to end")
    expect tab.texts(css(".preview")) == ["k to end"]

    tab.click("Add a stitch to repeat 1")
    tab.type("Stitch 1.2", "k2tog")
    tab.type("Size S, left after 1", "1")
    expect tab.texts(css(".uses .slot")) == ["15 1 left over", "– 2 over", "24 ✓"]
    tab.type("Size M, left after 1", "2")
    tab.click("To end")
    expect tab.texts(css(".uses .slot")) == ["16 ✓", "20 ✓", "24 ✓"]
    expect tab.texts(css(".leaves .slot")) == ["11", "14", "16"]
    tab.click("Add the row")
    expect row_texts(ann, id) == ["[k1, k2tog] to last 1 (2, 0) sts, k to end"]

    tab.click("Edit row 1")
    for number in [1, 2] { tab.click("Work instruction {number} to end") }
    expect tab.texts(css(".preview")) == ["[k1, k2tog] twice, k1"]
    tab.click("Work instruction 1 to end")
    tab.click("Save the row")
    expect row_texts(ann, id) == ["[k1, k2tog] to end, k1"]
  })
}

test "a designer states a row's count, and takes it off again" with test_tabs {
  play(() => {
    ann = joined("ann")
    id = written(ann, "k2tog to end")
    tab = ann.open_tab("/patterns/{id}")
    tab.click("Edit row 1")
    tab.click("State the count")
    tab.type("Size M, stated count", "11")
    expect tab.texts(css(".leaves .slot")) == ["8", "10 not 11", "12"]
    tab.click("Save the row")
    expect row_texts(ann, id) == ["k2tog to end. 8 (11, 12) sts"]

    for label in ["Edit row 1", "State the count", "Save the row"] { tab.click(label) }
    expect row_texts(ann, id) == ["k2tog to end"]
  })
}

test "a row isn't checked against an open row that can't be worked" with test_tabs {
  play(() => {
    ann = joined("ann")
    tab = ann.open_tab("/patterns/{written(ann, "[k1, k2tog] to end\nPurl\nk16")}")
    tab.click("Edit row 3")
    expect tab.texts(css(".on-needle .slot")) == ["?", "?", "16"]
    expect tab.texts(css(".uses .slot")) == ["16", "16", "16 ✓"]
  })
}

test "a row's menu moves it, adds one above it and deletes it" with test_tabs {
  play(() => {
    ann = joined("ann")
    id = written(ann, "k1\nk2\nk3")
    tab = ann.open_tab("/patterns/{id}")
    for (number, choice) in [(1, "Move down"), (3, "Move up"), (2, "Add a row above")] {
      tab.click("More for row {number}")
      tab.click(choice)
    }

    tab.click("Increase")
    tab.click("Add the row")
    expect row_texts(ann, id) == ["k2", "k2, m1", "k3", "k1"]
    tab.click("More for row 3")
    tab.click("Delete row")
    tab.click("Delete")
    expect row_texts(ann, id) == ["k2", "k2, m1", "k1"]
  })
}

test "an open row follows its sizes when another tab reorders them" with test_tabs {
  play(() => {
    ann = joined("ann")
    id = written(ann, "k16 (20, 24)")
    tab = ann.open_tab("/patterns/{id}")
    tab.click("Edit row 1")
    tab.type("Size S, stitch 1", "15")
    set_sizes(ann, id, sizes_of(ann, id)[1..].reversed())
    scenarios.wait(15s)
    expect tab.value("Size L, stitch 1") == "24" and tab.value("Size M, stitch 1") == "20"
  })
}

// ## While another tab changes the pattern

type Entering = typed | new_row | saved_row
type Meanwhile = not_heard_yet | heard | heard_and_reloaded

// The numbers are 100 in S, 101 in M and 102 in L, which is 100 more than each size's id.
test "a number is only saved in the size that it was entered for" with test_tabs {
  set_time_limit(3m)
  entering = each(Entering.typed, :new_row, :saved_row)
  meanwhile = each(Meanwhile.not_heard_yet, :heard, :heard_and_reloaded)
  order: List<Int> = each([0, 1, 2], [0, 2, 1], [1, 2, 3], [1, 2])
  play(() => {
    ann = joined("ann")
    id = written(ann, "k1")
    tab = ann.open_tab("/patterns/{id}")
    if entering is :typed {
      tab.type("Or type or paste rows", "k100 (101, 102)")
    } else {
      tab.click(if entering is :new_row { "Build a row" } else { "Edit row 1" })
      for i, name in ["S", "M", "L"] { tab.type("Size {name}, stitch 1", "{100 + i}") }
    }

    choices = sizes_of(ann, id) + [GarmentSize { id: 3, name: "XL", cast_on: 28 }]
    if meanwhile is :not_heard_yet {
      tab.set_network(:late_request(5s))
      press_save(tab)
    }

    set_sizes(ann, id, order.map(i => choices[i]))
    tab.set_network(:ok)
    scenarios.wait(15s)
    if meanwhile is :heard_and_reloaded { tab.reload() }
    if meanwhile is not :not_heard_yet { press_save(tab) }

    numbers = rows_of(ann, id).map(placed => placed.row.parts[0].steps[0].counts)
    entered = numbers.filter(counts => counts.any(count => count >= 100))
    expect entered.all(counts => counts.map(count => count - 100) == order)
    if order == [0, 1, 2] and meanwhile is not :heard_and_reloaded { expect entered.size == 1 }
  })
}

// Presses the open dialog's button, or else the one for typed rows.
fn press_save(tab: BrowserTab) {
  labels: List<Text> = ["Add the row", "Save the row"]
  tab.click(labels.first_where(label => tab.is_visible(label)) else "Add these rows")
}

test "a new row can still be added once the row that it was to go above is deleted" with test_tabs {
  play(() => {
    ann = joined("ann")
    id = written(ann, "k1\nk2\nk3")
    tab = ann.open_tab("/patterns/{id}")
    tab.click("More for row 2")
    tab.click("Add a row above")
    tab.click("Increase")
    ann.send(Server.rows.delete(id, Seen.of(rows_of(ann, id)[1])))
    scenarios.wait(15s)
    tab.click("Add the row")
    expect row_texts(ann, id) == ["k1", "k1, m1", "k3"]
  })
}

type Elsewhere = deleted | moved_to_end | added_above

test "a new row goes where its heading says, whatever is done to the other rows" with test_tabs {
  set_time_limit(3m)
  (above, other) = (each(1..=3), each(0..3))
  elsewhere = each(Elsewhere.deleted, :moved_to_end, :added_above)
  play(() => {
    ann = joined("ann")
    id = written(ann, "k1\nk2\nk3")
    tab = ann.open_tab("/patterns/{id}")
    tab.click("More for row {above}")
    tab.click("Add a row above")
    tab.type("Note for the knitter", "New.")
    (target, placed) = (copy rows_of(ann, id)[above - 1], copy rows_of(ann, id)[other])
    ann.send(match elsewhere {
      :deleted => Server.rows.delete(id, Seen.of(placed))
      :moved_to_end => Server.rows.move(id, placed.id, none)
      :added_above => adding(id, "p1", before: placed.id)
    })

    scenarios.wait(15s)
    heading = tab.texts(css(".row-dialog h2"))
    tab.click("Add the row")
    saved = rows_of(ann, id)
    at = saved.find_where(it => it.row.note == "New.") else panic("it wasn't added")
    expect heading == ["New row {at + 1}"]
    expect if saved.has(target) { saved[at + 1] == target } else { at + 1 == above }
  })
}
