// Works out which of a size's rows and repeats have changed since an editor decided on it. A
// decision keeps neither the rows' ids nor their numbers, so this goes by what the rows say.
import diff
import ./design { Design }
import ./instructions { Instructions, Line, LineRepeat }
import ./notation

// Each number is a row's number today. `after` is none for a row that came after the cast-on.
pub type RowChange =
  | changed(number: Int, was: Line, now: Line)
  | added(number: Int, line: Line)
  | removed(after: Int?, line: Line)

// `rows` is "row 3" or "rows 1-6", by today's numbers. It's none if they've all been removed.
pub type RepeatChange =
  | changed(rows: Text, was: Text, now: Text)
  | added(rows: Text, text: Text)
  | removed(rows: Text?, text: Text)

pub data Changes { rows: List<RowChange>, repeats: List<RepeatChange> }

// Gives the changes in order, from `before` to what the size at `position` has now.
pub fn since(before: Instructions, design: Design, position: Size) -> Changes {
  (after, numbers) = (design.instructions_at(position), design.row_numbers(position))
  pairs = counterparts(before, after)
  Changes {
    rows: of_rows(before.lines, after.lines, pairs, numbers),
    repeats: of_repeats(
      before.line_repeats.map(it => OldRepeat(it, pairs, numbers)),
      design,
      position,
      pairs.map(pair => numbers[pair.1]),
    ),
  }
}

fn of_rows(
  before: [Line],
  after: [Line],
  pairs: [(Size, Size)],
  numbers: [Int],
) -> List<RowChange> {
  var changes = List<RowChange>(), old_at: Size = 0, new_at: Size = 0

  // The last pair stands for the end of the pattern.
  for (old_index, new_index) in pairs + [(before.size, after.size)] {
    previous: Int? = if new_at > 0 { numbers[new_at - 1] } else { none }
    for line in before[old_at..old_index] { changes.push(:removed(previous, line)) }
    for index in new_at..new_index { changes.push(:added(numbers[index], after[index])) }
    if old_index == before.size { break }
    (was, now) = (before[old_index], after[new_index])
    if was != now { changes.push(:changed(numbers[new_index], was, now)) }
    (old_at, new_at) = (old_index + 1, new_index + 1)
  }

  changes
}

// `kept` has today's numbers for those of its rows that are still there.
type OldRepeat { repeat: LineRepeat, kept: List<Int> }

fn OldRepeat.new(repeat: LineRepeat, pairs: [(Size, Size)], numbers: [Int]) -> OldRepeat {
  own = pairs.filter(pair => repeat.start <= pair.0 < repeat.end)
  OldRepeat { repeat, kept: own.map(pair => numbers[pair.1]) }
}

fn OldRepeat.rows(self) -> Text? { notation.rows(try @kept.first(), try @kept.last()) }

// A repeat is taken for the first old one that it shares a row with. `kept` has today's numbers for
// all the old rows that are still there.
fn of_repeats(
  take olds: List<OldRepeat>,
  design: Design,
  position: Size,
  kept: [Int],
) -> List<RepeatChange> {
  var changes = List<RepeatChange>()
  for placed in design.repeats {
    now = design.repeat_at(placed, position) else continue
    (rows, inside) =
      (notation.repeated_rows(placed), kept.filter(it => placed.start < it <= placed.end))
    index = olds.find_where(it => it.kept.any(number => inside.has(number))) else {
      changes.push(:added(rows, written(rows, now)))
      continue
    }

    was = olds.remove(index)
    var old_rows = if was.kept == inside {
      copy rows
    } else {
      was.rows() else panic("it shares a row")
    }

    var new_rows = copy rows

    // The numbers alone wouldn't show that a row has been added to it or removed from it.
    if length_of(was.repeat) != length_of(now) {
      old_rows.add(" ({length_of(was.repeat)})")
      new_rows.add(" ({length_of(now)})")
    }

    (old_text, new_text) = (written(old_rows, was.repeat), written(new_rows, now))
    if old_text != new_text { changes.push(:changed(rows, old_text, new_text)) }
  }

  for was in olds {
    changes.push(:removed(was.rows(), written(was.rows() else length_of(was.repeat), was.repeat)))
  }

  changes
}

fn length_of(repeat: LineRepeat) -> Text { (repeat.end - repeat.start).with_noun("row", "rows") }

fn written(rows: Str, repeat: LineRepeat) -> Text {
  notation.with_note(notation.line_repeat_text(rows, repeat), repeat.note)
}

// Says which old line became which new one, by their indexes and in order. Between two lines that
// stayed the same, it pairs those that are most alike.
fn counterparts(was: Instructions, now: Instructions) -> List<(Size, Size)> {
  before = was.lines
  after = now.lines
  var pairs = List<(Size, Size)>(), old_at: Size = 0, new_at: Size = 0
  for (old_index, new_index) in unchanged(was, now) + [(before.size, after.size)] {
    gone = before[old_at..old_index].map(notation.line_with_note)
    come = after[new_at..new_index].map(notation.line_with_note)
    for (i, j) in diff.pair_lines(gone, come, text => text.bytes) {
      pairs.push((old_at + i, new_at + j))
    }

    if old_index == before.size { break }
    pairs.push((old_index, new_index))
    (old_at, new_at) = (old_index + 1, new_index + 1)
  }

  pairs
}

// Finds as many lines as it can that stayed the same, in order. Of the ways to do that, it takes
// one that leaves the most of the others opposite each other. `diff.items` doesn't, so among
// identical rows it could show one changed row as an addition there and a removal far away. If
// there's still a choice, it keeps lines in repeats like those that they were in.
fn unchanged(was: Instructions, now: Instructions) -> List<(Size, Size)> {
  // Each line is compared with every other, which is quicker by a number that stands for it.
  var codes = Map<Line, Int>()
  for line in was.lines + now.lines { _ = codes.get_or_insert(line, codes.size) }
  (olds, news) = (was.lines.map(line => codes[line]), now.lines.map(line => codes[line]))
  (old_places, new_places) = (places_in_repeats(was), places_in_repeats(now))

  // Each kind of gain is worth more than all those of the next kind could be.
  unit = olds.size + 1
  gains = List.filled_by(olds.size, i => List.filled_by(news.size, j => {
    worth = if olds[i] == news[j] { unit * unit } else { unit }
    if old_places[i] == new_places[j] { worth + 1 } else { worth }
  }))

  // scores[i][j] is the best for olds[i..] and news[j..].
  var scores = List.filled(olds.size + 1, List.filled(news.size + 1, 0))
  for i in reverse 0..olds.size {
    for j in reverse 0..news.size {
      paired = scores[i + 1][j + 1] + gains[i][j]
      scores[i][j] = max(paired, max(scores[i + 1][j], scores[i][j + 1]))
    }
  }

  var same = List<(Size, Size)>(), i: Size = 0, j: Size = 0
  while i < olds.size and j < news.size {
    if olds[i] == news[j] and scores[i][j] == scores[i + 1][j + 1] + gains[i][j] {
      same.push((i, j))
      (i, j) = (i + 1, j + 1)
    } else if scores[i][j] == scores[i + 1][j] {
      i += 1
    } else if scores[i][j] == scores[i][j + 1] {
      j += 1
    } else {
      (i, j) = (i + 1, j + 1)
    }
  }

  same
}

// For each line that's in a repeat, how far into that it is, and how many more times it's worked.
fn places_in_repeats(instructions: Instructions) -> List<(Int, Int)?> {
  var places: List<(Int, Int)?> = List.filled(instructions.lines.size, none)
  for repeat in instructions.line_repeats {
    for index in repeat.start..repeat.end { places[index] = (index - repeat.start, repeat.more) }
  }

  places
}
