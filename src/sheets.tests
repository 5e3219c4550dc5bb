// These read back the counts that a pattern's screen shows.
import test_tabs { BrowserTab, css }
import server/scenarios
import ./account { joined }
import ./main { play }
import ./patterns { started }
import ./rows { row_texts }

with scenarios, test_tabs

// The table's counts, a row at a time.
pub fn counts_in(tab: BrowserTab) -> List<Text> {
  cells = tab.texts(css(".count-table .count"))
  List.filled_by(cells.size / 3, row => cells[row * 3..row * 3 + 3].join(" | "))
}

test "the table follows each size's count, and points to its first failure" {
  play(() => {
    ann = joined("ann")
    tab = ann.open_tab("/patterns/{started(ann)}")
    expect counts_in(tab) == ["16 | 20 | 24"]
    tab.type(
      "Or type or paste rows",
      "[k2, k2tog] 4 (5, 5) times\nk1, m1, k10 (15, 16), kfb\np14 (17, 20)",
    )
    tab.click("Add these rows")
    expect counts_in(tab)
      == ["16 | 20 | 24", "−4 12 | −5 15 | 4 left over", "+2 14 | 2 short | ?", "14 | ? | ?"]
    expect tab.texts(css(".failures span")) == [
      "Size M. Row 2 uses 17 stitches, but row 1 leaves 15.",
      "Size L. Row 1 uses 20 stitches, but the cast-on leaves 24.",
    ]
    expect tab.value("Or type or paste rows") == ""
  })
}

test "if one typed row can't be read, none is added and the typing stays" {
  play(() => {
    ann = joined("ann")
    id = started(ann)
    tab = ann.open_tab("/patterns/{id}")
    tab.type("Or type or paste rows", "k16\nk16 (20)")
    tab.click("Add these rows")
    expect tab.is_visible("Line 2: There are 2 numbers in a list, but the pattern has 3 sizes.")
    expect tab.value("Or type or paste rows") == "k16\nk16 (20)" and row_texts(ann, id).is_empty()
  })
}

test "a typed row is added once, whatever the network does" {
  play(() => {
    ann = joined("ann")
    id = started(ann)
    tab = ann.open_tab("/patterns/{id}")
    tab.type("Or type or paste rows", "k16")
    tab.set_network(each(:lost_request(1), :lost_reply(1), :repeat(5s)))
    tab.click("Add these rows")
    scenarios.wait(45s)
    expect row_texts(ann, id) == ["k16"]
  })
}
