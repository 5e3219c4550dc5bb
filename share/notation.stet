// Writes instructions the way a knitting magazine prints them. reading.stet reads them back.
import ./design { Part, PlacedRepeat, Row }
import ./instructions { Count, Line, LinePart, LineRepeat }
import ./stitches { Stitch }

// Gives "30 (34, 38)", or just "30" if that's right for every size.
pub fn numbers(counts: [Count]) -> Text {
  first = counts.first() else return ""
  if counts.all(count => count == first) { return "{first}" }
  "{first} ({counts[1..].map(count => "{count}").join(", ")})"
}

fn how_often(counts: [Count]) -> Text {
  match numbers(counts) {
    "1" => "once"
    "2" => "twice"
    else => "{numbers(counts)} times"
  }
}

fn stitch_text(stitch: Stitch, counts: [Count]) -> Text {
  if stitch.effect is :plain { return "{stitch.name}{numbers(counts)}" }
  if counts.all(count => count == 1) { stitch.name } else { "{stitch.name} {how_often(counts)}" }
}

fn how_far(until: [Count]) -> Text {
  match numbers(until) {
    "0" => "to end"
    "1" => "to last st"
    else => "to last {numbers(until)} sts"
  }
}

fn stating(stated: List<Count>?) -> Text {
  counts = numbers(stated else return "")
  if counts == "1" { ". 1 st" } else { ". {counts} sts" }
}

// ## For all sizes: a row, a part of one, and a repeat of rows

pub fn row_part_text(part: Part) -> Text {
  steps = part.steps.map(step => stitch_text(step.stitch, step.counts)).join(", ")
  if part.until is some(until) {
    is_one_stitch = part.steps is [step] and step.counts.all(count => count == 1)
    if is_one_stitch { return "{part.steps[0].stitch.name} {how_far(until)}" }
    return "[{steps}] {how_far(until)}"
  }

  if part.times is some(times) { "[{steps}] {how_often(times)}" } else { steps }
}

pub fn row_text(row: Row) -> Text {
  row.parts.map(row_part_text).join(", ") + stating(row.stated)
}

// Gives "row 3" or "rows 1-6".
pub fn rows(first: Int, last: Int) -> Text {
  if first == last { "row {first}" } else { "rows {first}-{last}" }
}

pub fn repeated_rows(placed: PlacedRepeat) -> Text { rows(placed.start + 1, placed.end) }

// Gives "Repeat rows 1-6 twice more. 70 sts", where `which` is "rows 1-6".
fn repeating(which: Str, more: [Count], stated: List<Count>?) -> Text {
  again: Text = match numbers(more) {
    "1" | "2" => "{how_often(more)} more"
    else => "{numbers(more)} more times"
  }

  "Repeat {which} {again}{stating(stated)}"
}

pub fn row_repeat_text(placed: PlacedRepeat) -> Text {
  repeating(repeated_rows(placed), placed.repeat.more, placed.repeat.stated)
}

// ## The same for one size, whose rows are called lines

pub fn line_part_text(part: LinePart) -> Text {
  runs = part.runs.map(run => stitch_text(run.stitch, [run.count])).join(", ")
  if part.until is some(until) {
    return match part.runs {
      [] => "[no stitches] {how_far([until])}"
      [run] if run.count == 1 => "{run.stitch.name} {how_far([until])}"
      else => "[{runs}] {how_far([until])}"
    }
  }

  if part.times == 1 { runs } else { "[{runs}] {how_often([part.times])}" }
}

pub fn line_text(line: Line) -> Text {
  worked: Text = if line.parts.is_empty() {
    "no stitches"
  } else {
    line.parts.map(line_part_text).join(", ")
  }

  worked + stating(line.stated.map(count => List.filled(1, count)))
}

pub fn line_with_note(line: Line) -> Text { with_note(line_text(line), line.note) }

pub fn with_note(text: Str, note: Str) -> Text {
  if note.is_empty() { text } else { "{text}. Note: {note}" }
}

pub fn line_repeat_text(which: Str, repeat: LineRepeat) -> Text {
  repeating(which, [repeat.more], repeat.stated.map(count => List.filled(1, count)))
}

pub fn stitches(count: Int) -> Text { count.with_noun("stitch", "stitches") }

pub fn ordinal(number: Int) -> Text {
  match (number / 10 % 10, number % 10) {
    (1, _) => "{number}th"
    (_, 1) => "{number}st"
    (_, 2) => "{number}nd"
    (_, 3) => "{number}rd"
    else => "{number}th"
  }
}

// Gives "size S", or "sizes S, M and L".
pub fn sizes(names: [Text]) -> Text {
  last = names.last() else return "no size"
  if names.size == 1 {
    "size {last}"
  } else {
    "sizes {names[..names.size - 1].join(", ")} and {last}"
  }
}
