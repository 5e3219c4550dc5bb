// These read back the counts that a pattern's screen shows.
import test_tabs { css }
import server/scenarios
import ./helpers/designing { row_texts, set_sizes, sizes_of, started, written }
import ./helpers/screens { counts_in }
import ./helpers/users { joined }
import ./main { play }

with scenarios, test_tabs

test "the table follows each size's count, and points to its first failure" {
  play(() => {
    ann = joined("ann")
    tab = ann.open_tab("/patterns/{started(ann)}")
    expect counts_in(tab) == ["16 | 20 | 24"]
    tab.type(
      "Or type or paste rows",
      "[k2, k2tog] 4 (5, 5) times\nk1, m1, k10 (15, 16), kfb\np14 (17, 20)",
    )
    tab.click("Add these rows")
    expect counts_in(tab)
      == ["16 | 20 | 24", "−4 12 | −5 15 | 4 left over", "+2 14 | 2 short | ?", "14 | ? | ?"]
    expect tab.texts(css(".failures span")) == [
      "Size M. Row 2 uses 17 stitches, but row 1 leaves 15.",
      "Size L. Row 1 uses 20 stitches, but the cast-on leaves 24.",
    ]
    expect tab.value("Or type or paste rows") == ""
  })
}

test "if one typed row can't be read, none is added and the typing stays" {
  play(() => {
    ann = joined("ann")
    id = started(ann)
    tab = ann.open_tab("/patterns/{id}")
    tab.type("Or type or paste rows", "k16\nk16 (20)")
    tab.click("Add these rows")
    expect tab.is_visible("Line 2: There are 2 numbers in a list, but the pattern has 3 sizes.")
    expect tab.value("Or type or paste rows") == "k16\nk16 (20)" and row_texts(ann, id).is_empty()
  })
}

test "a typed row is added once, whatever the network does" {
  play(() => {
    ann = joined("ann")
    id = started(ann)
    tab = ann.open_tab("/patterns/{id}")
    tab.type("Or type or paste rows", "k16")
    tab.set_network(each(:lost_request(1), :lost_reply(1), :repeat(5s)))
    tab.click("Add these rows")
    scenarios.wait(45s)
    expect row_texts(ann, id) == ["k16"]
  })
}

// Row 2 fails in L, which has the most stitches, 24. Three levels share a height of 720.
test "each size's shape is drawn to scale, up to the row that fails" {
  play(() => {
    ann = joined("ann")
    id = written(ann, "k2tog 8 (10, 12) times\nk8 (10, 6)")
    tab = ann.open_tab("/patterns/{id}/sizes/0")
    expect tab.attribute(css(".shape-card .fabric"), "points")
      == "167,720 167,480 334,480 334,240 334,240 334,0 666,0 666,240 666,240 666,480 833,480 833,720"
    expect tab.is_visible("From 16 stitches at the bottom to 8 at the top.")

    tab.click("Size L: Count fails")
    expect tab.attribute(css(".shape-card .fabric"), "points")
      == "0,720 0,480 250,480 250,240 750,240 750,480 1000,480 1000,720"
    expect tab.attribute(css(".shape-card .failed-row"), "points") == "375,240 375,0 625,0 625,240"
  })
}

test "rows that were typed before another tab reordered the sizes aren't added unawares" {
  play(() => {
    ann = joined("ann")
    id = started(ann)
    tab = ann.open_tab("/patterns/{id}")
    tab.type("Or type or paste rows", "k16 (20, 24)")
    set_sizes(ann, id, sizes_of(ann, id).reversed())
    scenarios.wait(15s)
    tab.click("Add these rows")
    expect row_texts(ann, id).is_empty()
    expect tab.is_visible("The pattern's sizes have changed. Check your numbers, and save again.")

    tab.type("Or type or paste rows", "k24 (20, 16)")
    tab.click("Add these rows")
    expect counts_in(tab) == ["24 | 20 | 16", "24 | 20 | 16"]
  })
}

test "typed rows are still there after a look at the comments" {
  play(() => {
    ann = joined("ann")
    id = started(ann)
    tab = ann.open_tab("/patterns/{id}")
    tab.type("Or type or paste rows", "k16 (20, 24)")
    tab.click("History and comments")
    expect not tab.is_visible("Add these rows")
    tab.click("Rows and counts")
    expect not tab.is_visible("Add the comment")
    expect tab.value("Or type or paste rows") == "k16 (20, 24)"
    tab.click("Add these rows")
    expect row_texts(ann, id) == ["k16 (20, 24)"]
  })
}

test "unsent text stays in its box through whatever else is done on the screen" {
  (panel, box): (Str, Str) =
    each(("Rows and counts", "Or type or paste rows"), ("History and comments", "Comment"))
  presses: List<Text> = each(
    ["History and comments", "Rows and counts"],
    ["Rows and counts", "Build a row", "Add the row"],
    ["Rows and counts", "More for row 1", "Delete row", "Delete"],
    ["Sizes and cast-on", "Remove size 1", "Save sizes"],
    ["More", "Edit details", "Save details"],
    ["Send to the editors", "More", "Take back as a draft"],
  )

  play(() => {
    ann = joined("ann")
    tab = ann.open_tab("/patterns/{written(ann)}")
    tab.click(panel)
    tab.type(box, "k12\np12")
    for label in presses { tab.click(label) }
    tab.click(panel)
    expect tab.value(box) == "k12\np12" and not tab.has_text(css("body"), "You had typed")
  })
}

test "a row that's being built can still be saved if Back changes the tab behind it" {
  play(() => {
    ann = joined("ann")
    id = started(ann)
    tab = ann.open_tab("/patterns/{id}?tab=history")
    tab.click("All sizes")
    tab.click("Build a row")
    tab.back()
    tab.click("Add the row")
    expect row_texts(ann, id) == ["k16 (20, 24)"] and tab.is_visible("Add the comment")
  })
}

test "typed rows are stopped once if the sizes changed while the comments were showing" {
  play(() => {
    ann = joined("ann")
    id = started(ann)
    tab = ann.open_tab("/patterns/{id}")
    tab.type("Or type or paste rows", "k16 (20, 24)")
    tab.click("History and comments")
    set_sizes(ann, id, sizes_of(ann, id).reversed())
    scenarios.wait(15s)
    tab.click("Rows and counts")
    tab.click("Add these rows")
    expect row_texts(ann, id).is_empty() and tab.has_text(css("body"), "sizes have changed")
  })
}
