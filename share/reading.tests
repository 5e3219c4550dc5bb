import ./notation
import ./working { Attempt }

fn read_row(line: Str, size_count: Size) -> Row { read_lines(line, size_count).rows[0] }

fn tidied(line: Str) -> Text { notation.row_text(read_row(line, 3)) }

fn reason_for(text: Str) -> Text {
  _ = read_lines(text, 3) catch problem { return problem.reason }
  "It was read."
}

test "the usual ways of writing a row are read" {
  expect tidied("Row 3 (RS): K1,SSK , k 30(34,38), k2tog.") == "k1, ssk, k30 (34, 38), k2tog"
  expect tidied("(k2, p2) x8") == "[k2, p2] 8 times"
  expect tidied("Rnd 1: [k6, k2tog] 8 (9,\u{a0}10) times") == "[k6, k2tog] 8 (9, 10) times"
  expect tidied("yo 2 times, m1 0 (1, 1) times, k5 (5, 5)") == "yo twice, m1 0 (1, 1) times, k5"
}

test "k2 and k2tog are told apart, and each size gets its own number" {
  row = read_row("k2, k2tog, p4 (6, 8). Note: Place a marker.", 3)
  expect [0, 1, 2].filter_map(size => row.line_at(size)).map(line => Attempt(line, 0).takes)
    == [8, 10, 12]
  expect row.note == "Place a marker."
}

test "what can't be read is refused with a reason" {
  expect reason_for("k30 (34)") == "There are 2 numbers in a list, but the pattern has 3 sizes."
  expect reason_for("k4\n\nk across") == "Line 3: Expected a number at “across”."
  expect reason_for("k4 p4") == "Expected a comma at “p4”."
  expect reason_for("k3tog") == "Expected a comma at “tog”."
  expect reason_for("m12") == "Expected a stitch, such as k5, m1 or k2tog, at “m12”."
  expect reason_for("[k2, p2") == "Expected “]” at the end."
  expect reason_for("[k2, p2]") == "Expected how often to repeat, such as “8 times”, at the end."
  expect reason_for("Rows 3-8: k4").starts_with("Expected a stitch")
  expect reason_for(each("k10000", "k99999999999999999999")) == "No number can be over 9,999."
  expect reason_for("{"k1, ".repeat(39)}k1") == "It was read."
  expect reason_for("{"k1, ".repeat(40)}k1") == "A row can have up to 40 instructions."
}

test "one size is written without the others' numbers" {
  row = read_row("k0 (1, 2), [k2, p2] 1 (2, 3) times, ssk 0 (1, 3) times", 3)
  expect [0, 1, 2].filter_map(size => row.line_at(size)).map(notation.line_text)
    == ["k2, p2", "k1, [k2, p2] twice, ssk", "k2, [k2, p2] 3 times, ssk 3 times"]
}

test "the usual ways of writing an open part are read" {
  expect tidied(each("Knit", "Row 2 (WS): knit.", "Knit to end", "k1 to end", "[k1] to last 0 sts"))
    == "k to end"
  expect tidied("K1, ssk, k to last 3 (4, 5) sts, k2tog to last st, Purl to end")
    == "k1, ssk, k to last 3 (4, 5) sts, k2tog to last st, p to end"
  expect read_row(each("*p2, k2; rep from * to end", "* P2, K2, repeat from * to end."), 3)
    == read_row("[p2, k2] to end", 3)
  expect tidied("k1, *yo, k2tog; rep from * to last st, k1") == "k1, [yo, k2tog] to last st, k1"
}

test "without brackets, only the stitch just before “to” is repeated" {
  expect tidied("k1, p to end") == "k1, p to end"
  expect tidied("yo, k2tog to end") == "yo, k2tog to end"
  expect read_row("yo, k2tog to end", 3) == read_row("yo, [k2tog] to end", 3)
}

test "an open part that's unclear is refused" {
  expect reason_for("k2 to end").starts_with("Before “to”, leave out the number")
  expect reason_for("k to marker") == "Expected “end” or “last” at “marker”."
  expect reason_for("k to last sts") == "Expected a number at “sts”."
  expect reason_for("k to last 3, k3") == "Expected “sts” at “, k3”."
  expect reason_for("*k2, p2 to end") == "Expected “rep from *” at “to end”."
  expect reason_for(each("*k2, p2; rep from * 3 times", "k1, knit", "Knit, p1"))
    .starts_with("Expected “to end”")
}

test "one size's open parts are written with its own numbers" {
  row = read_row("[k0 (1, 1), p0 (0, 2)] to last 0 (1, 2) sts", 3)
  expect [0, 1, 2].filter_map(size => row.line_at(size)).map(notation.line_text)
    == ["[no stitches] to end", "k to last st", "[k1, p2] to last 2 sts"]
}

test "a stated count comes after a full stop and before a note, in parentheses or not" {
  ending = each("78 (86, 94) sts", "78 (86, 94) sts.", "(78 (86, 94) sts)", "(78(86,94) stitches).")
  expect read_row("Purl. {ending} Note: Turn.", 3)
    == Row { ..read_row("p to end", 3), stated: [78, 86, 94], note: "Turn." }
}

test "a stated count that's unclear is refused" {
  expect reason_for("k4 4 sts") == "Expected a comma at “4 sts”."
  expect reason_for("k4. 4") == "Expected “sts” at the end."
  expect reason_for("k4. (4 sts") == "Expected “)” at the end."
  expect reason_for("k4. p4") == "Expected a count, such as “78 sts”, or “Note:” at “p4”."
  expect reason_for("k4. 2 sts increased")
    == "Expected “Note:” or the end of the line at “increased”."
}

test "a repeat goes by the pattern's row numbers, and takes none itself" {
  written = each("Repeat rows 3-6", "rep Rows 3 – 6", "Repeat last 4 rows")
  pasted = read_lines(
    "Row 1: Knit\n{written} 14 (16, 18) more times. (7 sts) Note: Ends.\nPurl\nRep row 7 once more",
    3,
    rows_above: 5,
  )
  expect pasted.rows.size == 2
    and pasted.repeats == [
      PlacedRepeat {
        id: "",
        start: 2,
        end: 6,
        repeat: RowRepeat { more: [14, 16, 18], stated: [7, 7, 7], note: "Ends." },
      },
      PlacedRepeat { id: "", start: 6, end: 7, repeat: RowRepeat { more: [1, 1, 1] } },
    ]
}

test "a repeat of one row is read" {
  written =
    each("Rep last row twice more.", "Repeat row 2 2 more times", "Rep last 1 row 2 times more")
  expect read_lines(written, 1, rows_above: 2).repeats
    == [PlacedRepeat { id: "", start: 1, end: 2, repeat: RowRepeat { more: [2] } }]
}

test "a repeat that's unclear, or of other rows than those just above it, is refused" {
  expect reason_for("Repeat last row once more") == "There's no row above this to repeat."
  (line, reason): (Str, Str) = each(
    ("rows 1-4 once more", "A repeat has to end at the row just above it, which is row 3."),
    ("rows 0-3 once more", "This repeat has to start at a row from 1 to 3."),
    ("rows 4-3 once more", "This repeat has to start at a row from 1 to 3."),
    ("last 0 rows once more", "A repeat needs at least one row."),
    ("last rows once more", "Expected a number at “rows once more”."),
    ("rows 1-3", "Expected how often, such as “3 more times”, at the end."),
    (
      "row 3 twice",
      "Without “more”, it isn't clear whether the first time counts. Say how many more times.",
    ),
    ("row 3 once more, k1", "Expected a full stop at “, k1”."),
  )

  expect reason_for("Knit\nPurl\nKnit\nRepeat {line}") == "Line 4: {reason}"
}

type Pair = (Count, Count)

fn step_of(stitch: Stitch, counts: Pair) -> Step { Step { stitch, counts: [counts.0, counts.1] } }

test "a row that's written is read back the same" (
  drawn: List<(Stitch, Pair, Stitch, Pair?, Bool)>,
  stated: Pair?,
) {
  var parts: List<Part> = [Part { id: 0, steps: [step_of(:k, (1, 1))] }]
  for (stitch, counts, second, times, is_open) in drawn[..min(drawn.size, 19)] {
    var part = Part { id: parts.size, steps: [step_of(stitch, counts)] }
    if times is some((small, large)) {
      part.steps.push(step_of(second, (1, 2)))
      if is_open { part.until = [small, large] } else { part.times = [small, large] }
    }

    parts.push(part)
  }

  row = Row { parts, is_worked: [true, true], stated: stated.map(it => step_of(:k, it).counts) }
  expect read_row(notation.row_text(row), 2) == row
}

test "after any instruction, a plain stitch is repeated only with no number, or in brackets" (
  earlier: (Stitch, Pair),
  drawn: Pair,
) {
  step = notation.row_part_text(Part { id: 0, steps: [step_of(earlier.0, earlier.1)] })
  for before in [step, "[{step}] twice", "[{step}] to last 9 sts", "*{step}; rep from * to end"] {
    for stitch in Stitch.all.filter(it => it.effect is :plain) {
      for number in [Text("1"), " 1", "1 (1)", "{drawn.0}", "{drawn.0} ({drawn.1})"] {
        for ending in ["to end", "to last st, k1", "to last 3 (4) sts"] {
          expect read_row("{before}, {stitch.name}{number} {ending}", 2) fails problem
            and problem.reason.contains("“[k1, p1] to end”")
          for clear in [Text(stitch.name), "[{stitch.name}{number}]"] {
            expect read_row("{before}, {clear} {ending}", 2).parts[1].until is not none
          }
        }
      }
    }
  }
}

const pieces: List<Text> = [
  "k", "2", "tog", "m1", "(", ")", "[", "]", ",", " ", "x", "é", "times", "Row", ":", "Note:",
  " to ", "end", "last", "sts", "*", "; rep from *", "Knit", ".", "-", " once more",
]

test "any text is either refused, or read as a row that fits" (picks: List<u8>) {
  text = picks.map(pick => pieces[Int(pick) % pieces.size]).join("")
  pasted = read_lines(each("", "Rep last ", "Rep rows ") + text, 2, rows_above: 2) catch _ {
    return
  }

  expect pasted.rows.all(row => row.fits(2)) and design.repeats_fit(pasted.repeats, 2, 2)
}
