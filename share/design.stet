// A pattern's instructions for all of its sizes. As in print, each row is written once, and has a
// number for each size. A list of such numbers is in the order of the sizes.
part proofs/design

import unicode
import ./instructions { Count, Instructions, Line, LinePart, LineRepeat, Run, max_count }
import ./other_sizes
import ./printed
import ./stitches { Stitch }
import ./working

pub const max_sizes = 12
pub const max_rows = 300
pub const max_steps = 40
pub const max_worked_rows = 2_000

// A form shows the message that follows each `where`.
pub type SizeName = Text
  where not it.is_blank() and it.char_count() <= 16, "Name the size in up to 16 characters."

pub type CastOn = Int where 1 <= it <= max_count, "Cast on from 1 to 9,999 stitches."
pub type RowNote = Text where it.char_count() <= 200, "Keep the note to 200 characters."

// The id stays with a size when it's renamed or moved.
pub data GarmentSize { key id: Int, name: SizeName, cast_on: CastOn }

pub type Sizes = List<GarmentSize>
  where 1 <= it.size <= max_sizes and are_distinct(it),
    "Give the pattern from 1 to 12 sizes, each with a name of its own."

fn are_distinct(sizes: [GarmentSize]) -> Bool {
  Set.of(sizes.map(size => size.id)).size == sizes.size
    and Set.of(sizes.map(size => unicode.name_key(size.name))).size == sizes.size
}

// As in k30 (34, 38).
pub data Step { stitch: Stitch, counts: List<Count> }

// Steps that are worked in order. With `times` they're in brackets, as in [k2, p2] 8 (9, 10) times.
// With `until` they're an open part, which is worked until that many stitches remain, as in
// [k2, p2] to last 3 sts. The id only tells a row's parts apart while it's being edited.
pub data Part {
  key id: Int,
  steps: List<Step>,
  times: List<Count>? = none,
  until: List<Count>? = none,
} where until is none or times is none

// A size for which `is_worked` is false skips the row. `stated` is how many stitches the pattern
// says that it leaves.
pub data Row {
  parts: List<Part>,
  is_worked: List<Bool>,
  note: RowNote = "",
  stated: List<Count>? = none,
} where has_fair_length(parts), "Give the row from 1 to 40 instructions."

fn has_fair_length(parts: [Part]) -> Bool {
  parts.all(part => not part.steps.is_empty())
    and 1 <= parts.sum(part => part.steps.size) <= max_steps
}

// A row in its pattern. The id stays with it when its number changes.
pub data PlacedRow { key id: Text, row: Row }

// As in "Repeat these rows 14 (16, 18) more times. 70 (78, 86) sts".
pub data RowRepeat { more: List<Count>, stated: List<Count>? = none, note: RowNote = "" }

// A repeat of the pattern's rows from the index `start` up to `end`.
pub data PlacedRepeat { key id: Text, start: Size, end: Size, repeat: RowRepeat }

pub data Design { sizes: Sizes, rows: List<PlacedRow> = [], repeats: List<PlacedRepeat> = [] }
  where rows.size <= max_rows
    and rows.all(placed => placed.row.fits(sizes.size))
    and (repeats.is_empty()
      or (repeats_fit(repeats, rows.size, sizes.size)
        and are_apart(repeats)
        and rows_worked(rows, repeats, sizes.size).all(count => count <= max_worked_rows)))

pub fn repeats_fit(repeats: [PlacedRepeat], row_count: Size, size_count: Size) -> Bool {
  repeats.all(placed => {
    placed.start < placed.end <= row_count
      and placed.repeat.more.size == size_count
      and (placed.repeat.stated?.size else size_count) == size_count
  })
}

// Whether they're in order, and none overlaps another.
fn are_apart(repeats: [PlacedRepeat]) -> Bool {
  for i in 1..repeats.size {
    if repeats[i - 1].end > repeats[i].start { return false }
  }

  true
}

// How many rows each size works in all.
pub fn rows_worked(rows: [PlacedRow], repeats: [PlacedRepeat], size_count: Size) -> List<Int> {
  List.filled_by(size_count, position => {
    worked_among(rows, position)
      + repeats.sum(it => it.repeat.more[position] * worked_among(rows[it.start..it.end], position))
  })
}

pub fn worked_among(rows: [PlacedRow], position: Size) -> Size {
  rows.count(placed => placed.row.is_worked[position])
}

// Whether each of the row's lists has an entry for every size, and no more.
pub fn Row.fits(self, size_count: Size) -> Bool {
  @is_worked.size == size_count
    and (@stated?.size else size_count) == size_count
    and @parts.all(part => {
      (part.times?.size else size_count) == size_count
        and (part.until?.size else size_count) == size_count
        and part.steps.all(step => step.counts.size == size_count)
    })
}

// For a row whose numbers were written for other sizes than the pattern has now.
pub const sizes_have_changed =
  "The pattern's sizes have changed. Check your numbers, and save again."

pub fn Design.size_ids(self) -> List<Int> { @sizes.map(size => size.id) }

pub fn Design.row_ids(self) -> List<Text> { @rows.map(placed => placed.id) }

pub fn Design.position_of(self, size_id: Int) -> Size? {
  @sizes.find_where(size => size.id == size_id)
}

// The pattern's number for each of the size's lines.
pub fn Design.row_numbers(self, position: Size) -> List<Int> {
  spec worked = printed.rows_for(self, position)
  claim every line in 0..result.size {
    1 <= result[line] <= @rows.size
      and printed.is_worked_by(@rows[result[line] - 1].row, position)
      and printed.lines_above(self, position, result[line] - 1) == line
      and worked.get(line) == @rows[result[line] - 1]
  }

  var numbers = List<Int>()
  for index, placed in @rows {
    invariant numbers.size == printed.lines_above(self, position, index)

    proof row_has_its_line(self, position, index)
    if placed.row.is_worked[position] { numbers.push(index + 1) }
  }

  numbers
}

// The repeat that the row at `index` is in, if any.
pub fn Design.repeat_around(self, index: Int) -> read PlacedRepeat? {
  @repeats.first_where(placed => placed.start <= index < placed.end)
}

// All that's worked before the knitter first comes to the row at `index`.
pub fn Design.above(self, index: Size) -> Design {
  require index <= @rows.size

  claim result.sizes == @sizes and result.rows == @rows[..index]
  claim result.repeats == @repeats.filter(placed => placed.end <= index)

  Design { sizes: @sizes, rows: @rows[..index], repeats: @repeats.filter(it => it.end <= index) }
}

// Returns none if there's no such size.
pub fn Design.instructions(self, size_id: Int) -> Instructions? {
  claim never panics

  @instructions_at(try @position_of(size_id))
}

// As claims of `instructions`, these would swamp the proofs of the store's rules.
pub proof fn id_finds_its_size(design: Design, size_id: Int) {
  claim (design.instructions(size_id) is none)
    == (every size in design.sizes { size.id != size_id })
  claim every position in 0..design.sizes.size {
    if design.sizes[position].id == size_id {
      if design.instructions_at(position) returns found { design.instructions(size_id) == found }
    }
  }
}

pub fn Design.instructions_at(self, position: Size) -> Instructions {
  spec worked = printed.rows_for(self, position)
  claim result.size_name == @sizes[position].name and result.cast_on == @sizes[position].cast_on
  claim result.lines.size == worked.size
  claim every i in 0..worked.size { printed.is_line_of(result.lines[i], worked[i].row, position) }
  claim every i in 0..worked.size {
    printed.has_stitches_of(result.lines[i], worked[i].row, position)
  }

  claim result.line_repeats == printed.repeats_for(self, position)

  size = @sizes[position]
  lines = @rows.filter_map(placed => placed.row.line_at(position))
  line_repeats = @repeats.filter_map(placed => @repeat_at(placed, position))
  Instructions { size_name: size.name, cast_on: size.cast_on, lines, line_repeats }
}

// Returns none if the repeat asks nothing of this size, so that one which is added for another size
// makes no difference to it.
pub fn Design.repeat_at(self, placed: PlacedRepeat, position: Size) -> LineRepeat? {
  claim result == printed.repeat_for(self, placed, position)

  start = worked_among(@rows[..placed.start], position)
  end = worked_among(@rows[..placed.end], position)
  more = placed.repeat.more[position]
  stated = placed.repeat.stated.map(each_size => each_size[position])
  if start == end or (more == 0 and stated is none) { return none }
  LineRepeat { start, end, more, stated, note: placed.repeat.note }
}

// Returns none if the size skips this row.
pub fn Row.line_at(self, position: Size) -> Line? {
  claim (result is not none) == printed.is_worked_by(self, position)
  claim if result is some(line) { printed.is_line_of(line, self, position) }

  // No stitch is lost, added or moved, and nothing is there that the size works 0 times.
  claim if result is some(line) {
    printed.has_stitches_of(line, self, position)
      and every part in line.parts { printed.has_no_zeros(part) }
  }

  prove every available: Int {
    working.knitted(printed.row_for(self, position), available)
      == printed.row_stitches(@parts, position, available)
  } by {
    parts_keep_their_stitches(@parts, position, available)
  }

  if not @is_worked[position] { return none }
  Line {
    parts: @parts.flat_map(part => part.line_parts_at(position)),
    note: @note,
    stated: @stated.map(each_size => each_size[position]),
  }
}

// This leaves out what the size works 0 times, and the brackets round what it works once. So a
// part that's added or repeated for another size makes no difference to this one.
fn Part.line_parts_at(self, position: Size) -> List<LinePart> {
  claim result == printed.part_for(self, position)

  times: Count = if @times is some(each_size) { each_size[position] } else { 1 }
  runs = @steps
    .map(step => Run { stitch: step.stitch, count: step.counts[position] })
    .filter(run => run.count > 0)
  prove times == printed.times_for(self, position)
  prove runs == printed.runs_for(@steps, position)
  if @until is some(each_size) {
    return [LinePart { runs, times: 1, until: each_size[position] }]
  }

  if times == 0 or runs.is_empty() { return [] }
  if times == 1 {
    runs.map(run => LinePart { runs: [run], times })
  } else {
    [LinePart { runs, times }]
  }
}

// Each size keeps its numbers wherever it moves. A new one starts with those of the size before it.
pub fn Design.with_sizes(self, sizes: Sizes) -> Design {
  claim result.sizes == sizes
  claim every moved in 0..sizes.size {
    if @position_of(sizes[moved].id) is some(position) {
      other_sizes.designs_agree(self, position, result, moved)
    }
  }

  var sources = List<Size>()
  for done, size in sizes {
    invariant sources.size == done
    invariant every i in 0..done {
      if @position_of(sizes[i].id) is some(position) { sources[i] == position }
    }

    sources.push(@position_of(size.id) else sources.last() else 0)
  }

  rows = @rows.map(placed => PlacedRow { id: placed.id, row: placed.row.rearranged(sources) })
  repeats =
    @repeats.map(placed => PlacedRepeat { ..placed, repeat: placed.repeat.rearranged(sources) })
  Design { sizes, rows, repeats }
}

fn RowRepeat.rearranged(self, sources: [Size]) -> RowRepeat {
  RowRepeat {
    more: pick(@more, sources),
    stated: @stated.map(stated => pick(stated, sources)),
    note: @note,
  }
}

fn Row.rearranged(self, sources: [Size]) -> Row {
  claim every moved in 0..sources.size {
    other_sizes.rows_agree(self, sources[moved], result, moved)
  }

  parts = @parts.map(part => Part {
    id: part.id,
    steps: part.steps.map(step => Step { stitch: step.stitch, counts: pick(step.counts, sources) }),
    times: part.times.map(times => pick(times, sources)),
    until: part.until.map(until => pick(until, sources)),
  })

  Row {
    parts,
    is_worked: pick(@is_worked, sources),
    note: @note,
    stated: @stated.map(stated => pick(stated, sources)),
  }
}

fn pick<T: Copy>(values: [T], sources: [Size]) -> List<T> { sources.map(source => values[source]) }
