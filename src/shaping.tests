// Open parts, stated counts and repeats of rows, from what's typed to what the screens show.
import test_tabs { BrowserTab, css }
import server/scenarios
import ./helpers/designing { cast_on, rewriting, row_texts, sent, sheet_of }
import ./helpers/reviewing { approve, deciding, make_ready, statuses_of }
import ./helpers/samples { sleeve }
import ./helpers/screens { counts_in, on_each_size, paste, pasted }
import ./helpers/users { editor, joined }
import ./main { play }

with scenarios, test_tabs

fn failures_in(tab: BrowserTab) -> List<Text> { tab.texts(css(".failures span")) }

test "an open part fails where too few stitches remain, and may be worked 0 times" {
  play(() => {
    ann = joined("ann")
    (id, tab) = pasted(ann, [5, 6, 7], "k1, ssk, k to last 3 sts, k2tog, k1")
    expect counts_in(tab)[1] == "1 short | −2 4 | −2 5"
    expect failures_in(tab)
      == ["Size S. Row 1 can't work “k to last 3 sts”: only 2 stitches remain for the last 3."]
    expect on_each_size(ann, id, ".open-parts, .used")
      == [[], ["k to last 3 sts: 0 times", "6"], ["k to last 3 sts: 1 time", "7"]]
  })
}

test "a failure says so in words when no stitch remains, or only one" {
  play(() => {
    (_, tab) = pasted(joined("ann"), [2, 3, 4], "k2, k to last 2 sts, k2tog")
    expect counts_in(tab)[1] == "2 short | 1 short | −1 3"
    expect failures_in(tab) == [
      "Size S. Row 1 can't work “k to last 2 sts”: no stitches remain for the last 2.",
      "Size M. Row 1 can't work “k to last 2 sts”: only 1 stitch remains for the last 2.",
    ]
  })
}

test "a row may have several open parts" {
  play(() => {
    ann = joined("ann")
    (id, _) = pasted(ann, [5, 6, 7], "k to last 2 sts, p to end")
    expect statuses_of(ann, id) == [:adds_up, :adds_up, :adds_up]
    expect on_each_size(ann, id, ".open-parts")[2]
      == ["k to last 2 sts: 5 times; p to end: 2 times"]
  })
}

test "an open row that's wrong is saved, and its failure says why" {
  (row, why): (Str, Str) = each(
    ("k to last 3 sts, k2", "uses 4 stitches, but the cast-on leaves 5."),
    ("yo to end, k to end", "can't work “yo to end”: it uses no stitch, with 5 remaining."),
    (
      "[k2, p2] to end",
      "can't work “[k2, p2] to end”: a repeat of 4 goes into 5 stitches with 1 over.",
    ),
    (
      "k8, p to end",
      "can't work “p to end”: the row uses 8 stitches before it, but the cast-on leaves 5.",
    ),
    ("m1 9995 times, k to end", "would leave 10,000 stitches, which is over 9,999."),
  )

  play(() => {
    ann = joined("ann")
    (id, tab) = pasted(ann, [5, 6, 7], row)
    expect statuses_of(ann, id) == [:miscounted, :miscounted, :miscounted]
    expect failures_in(tab)[0] == "Size S. Row 1 {why}"
  })
}

test "an open part is in a size's instructions as it's written" {
  play(() => {
    (ann, eve) = (joined("ann"), editor("eve"))
    id = sent(ann, "k16 (20, 24)")
    approve(eve, id)
    _ = ann.send(rewriting(ann, id, 1, "k to end"))
    expect statuses_of(ann, id) == [:corrected, :corrected, :corrected]
    expect on_each_size(eve, id, ".changes dd")[0] == ["k16", "k to end"]

    approve(eve, id)
    _ = ann.send(rewriting(ann, id, 1, "[k1, p0 (0, 1)] to last 0 (0, 2) sts, k0 (0, 2)"))
    expect statuses_of(ann, id) == [:approved, :approved, :corrected]
  })
}

test "a rib is refused without its brackets, and with them has to go in evenly" {
  rib = each("k1, p1 to end", "K1, p1 to last st, k1")
  play(() => {
    ann = joined("ann")
    (id, tab) = pasted(ann, [15, 20, 24], "Knit\n{rib}")
    expect row_texts(ann, id) == []
    expect tab.texts(css(".field-error")) is [refusal]
      and refusal.starts_with("Line 2: ")
      and refusal.contains("“[k1, p1] to end”")

    paste(tab, "[k1, p1] to end")
    expect statuses_of(ann, id) == [:miscounted, :adds_up, :adds_up]
    expect failures_in(tab) == [
      "Size S. Row 1 can't work “[k1, p1] to end”: a repeat of 2 goes into 15 stitches with 1 over.",
    ]
  })
}

// ## Stated counts

const yoke: Str = """
  Row 1 (RS): K1, ssk, k to last 3 sts, k2tog, k1. 78 (86, 94) sts.
  Row 2: Purl.
  Row 3: K2, *p2, k2; rep from * to end.
  """

test "rows that are pasted as the magazine prints them add up" {
  play(() => {
    ann = joined("ann")
    (id, tab) = pasted(ann, [80, 88, 96], yoke)
    expect statuses_of(ann, id) == [:adds_up, :adds_up, :adds_up]
    expect counts_in(tab)[3] == "78 | 86 | 94"
    expect on_each_size(ann, id, ".open-parts") == [
      ["k to last 3 sts: 74 times", "p to end: 78 times", "[p2, k2] to end: 19 times"],
      ["k to last 3 sts: 82 times", "p to end: 86 times", "[p2, k2] to end: 21 times"],
      ["k to last 3 sts: 90 times", "p to end: 94 times", "[p2, k2] to end: 23 times"],
    ]
  })
}

test "a size fails at a stated count that isn't its own, and the others stay approved" {
  play(() => {
    (ann, eve) = (joined("ann"), editor("eve"))
    (id, tab) = pasted(ann, [80, 88, 96], yoke)
    make_ready(ann, eve, id)
    cast_on(ann, id, [80, 90, 96])
    tab.reload()
    expect failures_in(tab) == ["Size M. Row 1 leaves 88 stitches, but the pattern says 86."]
    expect counts_in(tab)[1..3] == ["−2 78 | 88, not 86 | −2 94", "78 | ? | 94"]

    tab.click("Correct size M")
    tab.type("Size M, stated count", "88")
    tab.click("Save the row")
    expect failures_in(tab) == [
      "Size M. Row 3 can't work “[p2, k2] to end”: a repeat of 4 goes into 86 stitches with 2 over.",
    ]
    expect eve.send(deciding(eve, id, 1, :approved)) fails e
      and e.message.contains("doesn't add up")
    expect statuses_of(ann, id) == [:approved, :miscounted, :approved]
    expect on_each_size(eve, id, ".changes ins") == [[], ["90", "88"], []]
  })
}

// ## Repeats of rows

test "a sleeve's shaping is written once, and counted every time" {
  play(() => {
    ann = joined("ann")
    (id, tab) = pasted(ann, [40, 44, 48], sleeve)
    expect statuses_of(ann, id) == [:adds_up, :adds_up, :adds_up]
    expect tab.texts(css("td.number-cell"))[6..] == ["6", "", "7"]
    expect tab.texts(css("td .notation"))[7]
      == "Repeat rows 1-6 14 (16, 18) more times. 70 (78, 86) sts"
    expect counts_in(tab)[1] == "+2 42 | +2 46 | +2 50"
    expect counts_in(tab)[6..] == ["42 | 46 | 50", "70 | 78 | 86", "70 | 78 | 86"]
    expect on_each_size(ann, id, ".rows-in-all").map(texts => texts[0])
      == [91, 103, 115].map(rows => "This size works {rows} rows in all.")
    expect on_each_size(ann, id, "td .notation")[1][7..]
      == ["Repeat rows 1-6 16 more times. 78 sts", "k to end"]
    expect on_each_size(ann, id, ".open-parts")[1][0] == "k to last st: 42 times"
  })
}

test "a size fails at a repeat that states another count, and goes no further" {
  play(() => {
    (_, tab) = pasted(joined("ann"), [40, 44, 48], sleeve.replace("78", "80"))
    expect failures_in(tab)
      == ["Size M. The repeat of rows 1-6 leaves 78 stitches, but the pattern says 80."]
    expect counts_in(tab)[7..] == ["70 | 78, not 80 | 86", "70 | ? | 86"]
    expect tab.is_visible("Fails at the repeat of rows 1-6")
    expect tab.attribute("Go to the repeat", "href") == "#repeat-6"
      and tab.count(css("#repeat-6")) == 1
  })
}

test "a row that fails on a later time keeps its first count, and says which time" {
  play(() => {
    ann = joined("ann")
    (_, halved) = pasted(ann, [16, 20, 24], "k2tog to end\nRep last row twice more")
    expect counts_in(halved)[1..] == ["−8 8 | −10 10 | −12 12", "2 | ? | 3"]
    expect halved.texts(css(".later-failure")) == ["fails 3rd time"]
    expect failures_in(halved) == [
      "Size M. Row 1, the 3rd time, can't work “k2tog to end”: a repeat of 2 goes into 5 stitches with 1 over.",
    ]

    (_, tab) =
      pasted(ann, [16, 20, 24], "k16 (20, 24)\nk2tog, k to end\nRepeat last 2 rows once more")
    expect failures_in(tab) == [
      "Size S. Row 1, the 2nd time, uses 16 stitches, but row 2 leaves 15.",
      "Size M. Row 1, the 2nd time, uses 20 stitches, but row 2 leaves 19.",
      "Size L. Row 1, the 2nd time, uses 24 stitches, but row 2 leaves 23.",
    ]
  })
}

fn uses_in(tab: BrowserTab) -> List<Text> { tab.texts(css(".totals .uses .slot")) }

test "a row's form says which later time it fails, in place of the tick, and follows what's typed" {
  play(() => {
    (_, tab) = pasted(joined("ann"), [16, 20, 24], "k2tog to end\nRep last row twice more")
    tab.click("Correct size M")
    expect tab.is_visible("Row 1") and uses_in(tab) == ["16 ✓", "20 fails the 3rd time", "24 ✓"]

    // M then goes from 20 stitches to 12 and 8, and L from 24 to 13, which leaves one over.
    tab.click("Plain stitches")
    for (field, count) in [
      ("M, left after 1", 4), ("M, stitch 2", 4), ("L, left after 1", 2), ("L, stitch 2", 2),
    ] {
      tab.type("Size {field}", "{count}")
    }

    expect uses_in(tab) == ["16 ✓", "20 ✓", "24 fails the 2nd time"]
  })
}

test "only the row that fails later loses its tick, even if it's new or leaves too many" {
  play(() => {
    (_, tab) =
      pasted(joined("ann"), [16, 20, 24], "Purl\nkfb to end\nRep last 2 rows 1 (9, 1) more times")
    tab.click("Correct size M")
    expect uses_in(tab) == ["16 ✓", "20 fails the 9th time", "24 ✓"]
    for label in ["Cancel", "Edit row 1"] { tab.click(label) }
    expect uses_in(tab) == ["16 ✓", "20 ✓", "24 ✓"]
    for label in ["Cancel", "More for row 2", "Add a row above"] { tab.click(label) }
    expect uses_in(tab) == [16, 20, 24].map(count => "{count} fails the 2nd time")
  })
}

test "a repeat that a size works 0 more times only changes it by stating a count" {
  play(() => {
    (ann, eve) = (joined("ann"), editor("eve"))
    (id, tab) = pasted(ann, [16, 20, 24], "k1, m1, k to end\nPurl")
    make_ready(ann, eve, id)
    tab.type("Or type or paste rows", "Repeat last 2 rows 0 (1, 2) more times")
    expect tab.texts(css(".at-stake")) == ["This cancels the approval of sizes M and L."]
    tab.click("Add these rows")
    expect statuses_of(ann, id) == [:approved, :corrected, :corrected]
    expect counts_in(tab)[3] == "17 | 22 | 27" and tab.count(css(".at-stake")) == 0
    expect on_each_size(ann, id, "td .notation").map(texts => texts.size) == [3, 4, 4]
    tab.click("History and comments")
    expect tab.is_visible("That canceled the approval of sizes M and L.")
  })
}

// The cast-on and each row have two corners on each side.
test "a drawing has a band for every row that's worked" {
  play(() => {
    ann = joined("ann")
    (id, _) = pasted(ann, [2, 2, 2], "m1, k to end\nRepeat row 1 1 (1, 1999) more times")
    points = List.filled_by(3, size => {
      ann.open_tab("/patterns/{id}/sizes/{size}").attribute(css(".shape-card .fabric"), "points")
        else ""
    })

    expect points.map(text => text.words().list().size) == [4 * 3, 4 * 3, 4 * 2_001]
    expect Set.of(points[2].words().list().map(point => Text(point.cut(',').1 else ""))).size
      == 2_002
  })
}

test "a repeat that's refused says why, and adds nothing that was pasted with it" {
  (lines, reason): (Str, Str) = each(
    ("Repeat rows 1-2 once more", "has to end at the row just above it, which is row 3."),
    ("Repeat last 4 rows once more", "The last 4 rows can't be repeated, with only 3 above this."),
    ("Repeat last 2 rows 3 times", "Without “more”"),
    ("Knit\nRepeat last 2 rows 3 times\nPurl", "Line 2: Without “more”"),
    (
      "Rep rows 2-3 once more\nPurl\nRepeat rows 3-4 once more",
      "as those of rows 2-3 and rows 3-4 would.",
    ),
    ("Purl\nRep last 2 rows 1 (1, 999) more times", "Size L would work 2,002 rows."),
  )

  play(() => {
    ann = joined("ann")
    (id, tab) = pasted(ann, [16, 20, 24], "Knit\nPurl\nKnit")
    before = sheet_of(ann, id)
    paste(tab, lines)
    expect tab.has_text(css(".typed-rows"), reason) and sheet_of(ann, id) == before
    expect tab.value("Or type or paste rows") == lines
  })
}

test "a typed repeat can't overlap one that's saved" {
  play(() => {
    ann = joined("ann")
    (id, tab) = pasted(ann, [16, 20, 24], "Knit\nPurl\nKnit\nRepeat rows 2-3 once more\nPurl")
    paste(tab, "Repeat rows 3-4 once more")
    expect tab.has_text(css(".typed-rows"), "Repeats can't overlap or nest")
    expect sheet_of(ann, id).design.repeats.size == 1
  })
}

test "a row that doubles can be repeated up to 2,000 rows, and fails when it passes 9,999" {
  play(() => {
    (_, tab) = pasted(joined("ann"), [16, 20, 24], "kfb to end")
    paste(tab, "Repeat row 1 2000 more times")
    expect tab.has_text(css(".typed-rows"), "Size S would work 2,001 rows.")
    paste(tab, "Repeat row 1 1999 more times")
    expect failures_in(tab) == [
      "Size S. Row 1, the 10th time, would leave 16,384 stitches, which is over 9,999.",
      "Size M. Row 1, the 9th time, would leave 10,240 stitches, which is over 9,999.",
      "Size L. Row 1, the 9th time, would leave 12,288 stitches, which is over 9,999.",
    ]
  })
}
