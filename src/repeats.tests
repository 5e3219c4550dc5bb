import test_tabs { BrowserTab, css }
import server/scenarios { TestClient }
import ../share/notation
import ./helpers/designing {
  recounting, removing, repeating, row_texts, rows_of, set_sizes, sheet_of, sizes_of,
}
import ./helpers/reviewing { make_ready, statuses_of }
import ./helpers/samples { sleeve }
import ./helpers/screens { changes_shown, counts_in, on_each_size, pasted }
import ./helpers/users { editor, joined }
import ./main { play }

with scenarios, test_tabs

fn repeat_texts(reader: TestClient, id: Str) -> List<Text> {
  sheet_of(reader, id).design.repeats.map(notation.row_repeat_text)
}

test "a designer repeats any run of rows, changes the repeat and removes it" {
  play(() => {
    ann = joined("ann")
    (id, tab) = pasted(ann, [16, 20, 24], "Knit\nm1, k to end\nPurl")
    tab.click("Repeat rows")
    tab.type("To", "Row 2: m1, k to end")
    expect tab.has_text(css(".refusal"), "the same or a later one")
    tab.type("From", "Row 1: k to end")
    tab.type("Size L, more times", "999")
    expect tab.has_text(css(".refusal"), "Size L would work 2,001 rows.")
    tab.click("Add the repeat")
    expect repeat_texts(ann, id) == []

    tab.type("Size L, more times", "3")
    expect tab.texts(css(".in-all .slot, .leaves .slot")) == ["5", "5", "9", "18", "22", "28"]
    tab.click("State the count")
    tab.click("Add the repeat")
    expect repeat_texts(ann, id) == ["Repeat rows 1-2 1 (1, 3) more times. 18 (22, 28) sts"]

    tab.click("Edit the repeat of rows 1-2")
    tab.type("From", "Row 2: m1, k to end")
    tab.type("Note for the knitter", "Loosely.")
    tab.click("Save the repeat")
    expect counts_in(tab)[2..] == ["+1 17 | +1 21 | +1 25", "18 | 22 | 28", "18 | 22 | 28"]
    expect tab.texts(css(".row-note")) == ["Loosely."]

    tab.click("Remove the repeat of row 2")
    tab.click("Remove")
    expect repeat_texts(ann, id) == [] and rows_of(ann, id).size == 3
  })
}

test "a stated count puts a repeat into a size that works it 0 more times" {
  play(() => {
    (ann, eve) = (joined("ann"), editor("eve"))
    (id, tab) =
      pasted(ann, [16, 20, 24], "k1, m1, k to end\nPurl\nRepeat last 2 rows 0 (1, 2) more times")
    make_ready(ann, eve, id)
    tab.click("Remove the repeat of rows 1-2")
    expect tab.is_visible("Its rows stay. This cancels the approval of sizes M and L.")
    for label in ["Cancel", "Edit the repeat of rows 1-2", "State the count"] { tab.click(label) }
    tab.type("Size S, stated count", "18")
    expect tab.is_visible("This cancels the approval of sizes S, M and L.")
    tab.click("Save the repeat")
    expect statuses_of(ann, id) == [:miscounted, :corrected, :corrected]
    expect tab.texts(css(".failures span"))
      == ["Size S. The repeat of rows 1-2 leaves 17 stitches, but the pattern says 18."]
    tab.click("Correct size S")
    expect tab.value("Size L, stated count") == "27"
  })
}

// The rows that each bar runs past, from its start to the repeat at its end.
fn bars_in(tab: BrowserTab) -> List<Text> {
  starts = tab.texts(css(".repeat-start"))
  tab.texts(css(".repeated")).map(number => if starts.has(number) {
    "[{number}"
  } else if number == "" {
    "]"
  } else {
    number
  })
}

test "each repeat has a bar of its own, which on a size's screen starts at a row that it works" {
  play(() => {
    ann = joined("ann")
    lines = "Knit\nPurl\nRep last 2 rows once more\nKnit\nRep last row once more"
    (id, tab) = pasted(ann, [16, 20, 24], lines)
    expect bars_in(tab) == ["[1", "2", "]", "[3", "]"]
    expect bars_in(ann.open_tab("/patterns/{id}/sizes/1")) == ["[1", "2", "]", "[3", "]"]

    for label in ["Edit row 1", "Worked in M", "Save the row"] { tab.click(label) }
    expect bars_in(ann.open_tab("/patterns/{id}/sizes/1")) == ["[2", "]", "[3", "]"]
  })
}

fn choose(tab: BrowserTab, number: Int, choice: Str) {
  tab.click("More for row {number}")
  tab.click(choice)
}

// Builds a row that works this stitch to the end in just one size.
fn add_above(tab: BrowserTab, number: Int, stitch: Str, size_name: Str) {
  choose(tab, number, "Add a row above")
  tab.type("Stitch 1", stitch)
  tab.click("Work instruction 1 to end")
  for name in ["S", "M", "L"] {
    if name != size_name { tab.click("Worked in {name}") }
  }

  tab.click("Add the row")
}

test "corrections to a sleeve cancel just the sizes that they change" {
  play(() => {
    (ann, eve) = (joined("ann"), editor("eve"))
    (id, tab) = pasted(ann, [40, 44, 48], sleeve)
    make_ready(ann, eve, id)
    tab.click("Edit the repeat of rows 1-6")
    tab.type("Size L, more times", "19")
    tab.type("Size L, stated count", "88")
    expect tab.is_visible("This cancels the approval of size L.")
    tab.click("Save the repeat")
    expect statuses_of(ann, id) == [:approved, :approved, :corrected]
    shown: (List<Text>, List<Text>) = (
      ["The repeat of rows 1-6 was changed"],
      ["Repeat rows 1-6 18 more times. 86 sts", "Repeat rows 1-6 19 more times. 88 sts"],
    )
    expect changes_shown(eve.open_tab("/patterns/{id}/sizes/2")) == shown

    add_above(tab, 1, "p", "L")
    expect tab.is_visible("Repeat rows 2-7 14 (16, 19) more times. 70 (78, 88) sts")
    expect statuses_of(ann, id) == [:approved, :approved, :corrected]

    add_above(tab, 4, "k", "M")
    expect repeat_texts(ann, id)[0].starts_with("Repeat rows 2-8 ")
    expect statuses_of(ann, id) == [:approved, :corrected, :corrected]
    expect on_each_size(eve, id, ".rows-in-all")[1] == ["This size works 120 rows in all."]

    ninth = copy rows_of(ann, id)[8]
    choose(tab, 9, "Move up")
    expect tab.is_visible("This cancels the approval of size S.")
    tab.click("Move")
    expect rows_of(ann, id)[1] == ninth and repeat_texts(ann, id)[0].starts_with("Repeat rows 3-9 ")
  })
}

test "a repeat's rows move only within it, and it goes when the last is deleted" {
  play(() => {
    ann = joined("ann")
    (id, tab) = pasted(ann, [16, 20, 24], "k1\nk2\nk3\nRep rows 2-3 once more\nk4")
    tab.click("More for row 2")
    expect tab.is_disabled("Move up")
    tab.click("Move down")
    choose(tab, 1, "Move down")
    expect row_texts(ann, id) == ["k3", "k2", "k1", "k4"]
    expect repeat_texts(ann, id) == ["Repeat rows 1-2 once more"]
    expect ann.send(Server.rows.move(id, rows_of(ann, id)[1].id, none)) fails e
      and e.message == "A row can't be moved out of its repeat."

    choose(tab, 1, "Delete row")
    tab.click("Delete")
    expect repeat_texts(ann, id) == ["Repeat row 1 once more"]
    choose(tab, 1, "Delete row")
    expect tab.is_visible("Its repeat goes with it.")
    tab.click("Delete")
    expect repeat_texts(ann, id) == [] and row_texts(ann, id) == ["k1", "k4"]
  })
}

test "a screen that's out of date can't overwrite or remove a repeat, or misplace its numbers" {
  play(() => {
    ann = joined("ann")
    (id, _) = pasted(ann, [16, 20, 24], "Knit\nPurl\nRep row 2 once more")
    (late, removal) = (recounting(ann, id, [3, 3, 3]), removing(ann, id))
    _ = ann.send(recounting(ann, id, [2, 2, 2]))
    expect ann.send(late) fails e and e.code == "changed_elsewhere"
    expect ann.send(removal) fails e and e.code == "changed_elsewhere"

    graded = recounting(ann, id, [1, 2, 3])
    set_sizes(ann, id, sizes_of(ann, id).reversed())
    expect ann.send(graded) fails e and e.message.contains("sizes have changed")
    expect ann.send(repeating(ann, id, 1)) fails e and e.message.contains("sizes have changed")
    ann.send(removing(ann, id))
    expect ann.send(late) fails e and e.message == "That repeat has been removed."
  })
}

test "an open repeat keeps to its rows and sizes while another tab moves them" {
  play(() => {
    ann = joined("ann")
    (id, tab) = pasted(ann, [16, 20, 24], "Knit\nPurl\nRep row 2 1 (2, 3) more times")
    tab.click("Edit the repeat of row 2")
    tab.type("Size S, more times", "9")
    set_sizes(ann, id, sizes_of(ann, id).reversed())
    scenarios.wait(15s)
    tab.type("Size M, more times", "7")
    ann.send(Server.rows.delete(id, Seen.of(rows_of(ann, id)[0])))
    scenarios.wait(15s)
    tab.click("Save the repeat")
    expect repeat_texts(ann, id) == ["Repeat row 1 3 (7, 1) more times"]
  })
}

test "a new row says that it joins a repeat, just if it goes between two of its rows" {
  (number, is_joining) = each((1, false), (2, true))
  play(() => {
    (_, tab) = pasted(joined("ann"), [16, 20, 24], "Knit\nPurl\nRepeat rows 1-2 once more")
    choose(tab, number, "Add a row above")
    expect tab.is_visible("New row {number}")
    expect tab.is_visible("It joins the repeat of rows 1-2.") == is_joining
  })
}

test "an open form says so when another tab removes its repeat, or deletes its row" {
  (button, notice): (Str, Str) = each(
    ("Edit the repeat of rows 1-2", "That repeat has been removed."),
    ("Edit row 2", "That row has been deleted."),
  )

  play(() => {
    ann = joined("ann")
    (id, tab) = pasted(ann, [16, 20, 24], "Knit\nPurl\nRepeat rows 1-2 once more")
    tab.click(button)
    deleting = Server.rows.delete(id, Seen.of(rows_of(ann, id)[1]))
    ann.send(if button == "Edit row 2" { deleting } else { removing(ann, id) })
    scenarios.wait(15s)
    expect tab.texts(css(".row-dialog p, .row-dialog button")) == [Text(notice), "Close"]
    tab.click("Close")
    expect tab.count(css(".row-dialog")) == 0
  })
}

test "a size that skips all of a repeat's rows skips the repeat, and here has nothing to approve" {
  play(() => {
    (ann, eve) = (joined("ann"), editor("eve"))
    (id, tab) = pasted(ann, [16, 20, 24], "Knit\nPurl\nRepeat rows 1-2 once more")
    for number in [1, 2] {
      for label in [Text("Edit row {number}"), "Worked in M", "Save the row"] { tab.click(label) }
    }

    tab.click("Send to the editors")
    expect counts_in(tab)[1..] == List.filled(3, Text("16 | skip | 24"))
    medium = eve.open_tab("/patterns/{id}/sizes/1")
    expect medium.texts(css("td .notation")) == ["Cast on 20"]
    expect medium.texts(css(".problem, .rows-in-all"))
      == ["This size has no rows yet.", "This size works 0 rows in all."]
    expect medium.value("Note for the designer") == "This size has no rows yet."
    expect medium.is_disabled("Approve M")
  })
}
