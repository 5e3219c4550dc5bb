// Reads rows that a designer has typed or pasted, such as
//
//     Row 3: k1, ssk, k30 (34, 38), [yo, k2tog] 4 times. 40 (44, 48) sts. Note: Place a marker.
//     Repeat rows 2-3 14 (16, 18) more times.
//
// It never guesses. Whatever it can't read is refused, with a reason that the designer can act on.
import ./design { Part, PlacedRepeat, Row, RowNote, RowRepeat, Step, max_steps }
import ./instructions { Count }
import ./stitches { Stitch }

pub data Unreadable { reason: Text }

// Rows for the end of a pattern, and repeats of those or earlier rows, which have no ids yet.
pub data Pasted { rows: List<Row> = [], repeats: List<PlacedRepeat> = [] }

// Reads a row or a repeat from each line that isn't blank. The pattern has `rows_above` already.
pub fn read_lines(text: Str, size_count: Size, rows_above: Size = 0) -> Pasted fails Unreadable {
  var pasted = Pasted {}
  lines = text.lines()
  for index, line in lines {
    if line.is_blank() { continue }
    pasted.add_line(line, size_count, rows_above) catch problem {
      place: Text = if lines.size > 1 { "Line {index + 1}: " } else { "" }
      fail Unreadable { reason: "{place}{problem.reason}" }
    }
  }

  pasted
}

fn Pasted.add_line(edit self, line: Str, size_count: Size, rows_above: Size) {
  var reader = Reader(line, size_count)
  if reader.accept_word(["repeat", "rep"]) {
    @repeats.push(reader.repeat(rows_above + @rows.size))
  } else {
    @rows.push(reader.row())
  }
}

fn refuse(reason: Str) -> never fails Unreadable { fail Unreadable { reason } }

// `rest` is what's still to be read, and never starts with a space.
type Reader { rest: Text, size_count: Size, note: RowNote }

fn Reader.new(line: Str, size_count: Size) -> Reader {
  (written, remark) = line.cut_text("Note:")
  note = RowNote.of((remark else "").trim()) else refuse("Keep the note to 200 characters.")

  // Text that's copied from a laid-out page often has no-break spaces.
  var reader = Reader {
    rest: written.replace("\u{a0}", " ").lower_ascii().trim(),
    size_count,
    note,
  }

  reader.skip_label()
  reader
}

fn Reader.expected(self, what: Str) -> never fails Unreadable {
  if @rest.is_empty() { refuse("Expected {what} at the end.") }
  refuse("Expected {what} at “{@rest.first_bytes(16)}”.")
}

fn Reader.accept(edit self, word: Str) -> Bool {
  after = Text((@rest.strip_prefix(word) else return false).trim())
  @rest = after
  true
}

// Accepts any one of these, unless it's only the start of a longer word.
fn Reader.accept_word(edit self, words: [Str]) -> Bool {
  for word in words {
    after = @rest.strip_prefix(word) else continue
    if after.is_empty() or after[0] is not 'a'..='z' { return @accept(word) }
  }

  false
}

fn Reader.is_at_digit(self) -> Bool { not @rest.is_empty() and @rest[0].is_digit() }

// Drops "Row 3:" or "Rnd 3 (RS):", since the pattern numbers its own rows. A range such as
// "Rows 3-8:" stays, and is refused, since it would otherwise be counted as one row.
fn Reader.skip_label(edit self) {
  var ahead = copy self
  if not (ahead.accept("row") or ahead.accept("round") or ahead.accept("rnd")) { return }
  _ = ahead.number() catch _ { return }
  _ = ahead.accept("(rs)") or ahead.accept("(ws)")
  if ahead.accept(":") { @rest = ahead.rest }
}

fn Reader.row(edit self) -> Row {
  parts = @parts()
  stated = @ending("a comma")
  if parts.sum(part => part.steps.size) > max_steps {
    refuse("A row can have up to {max_steps} instructions.")
  }

  Row { parts, is_worked: List.filled(@size_count, true), note: @note, stated }
}

// Reads what follows the word "Repeat", on a line that has `end` rows above it.
fn Reader.repeat(edit self, end: Size) -> PlacedRepeat {
  if end == 0 { refuse("There's no row above this to repeat.") }
  start = if @accept_word(["last"]) { @last_rows(end) } else { @numbered_rows(end) }
  more = @more_times()
  stated = @ending("a full stop")
  PlacedRepeat { id: "", start, end, repeat: RowRepeat { more, stated, note: @note } }
}

fn Reader.expect_rows(edit self) {
  if not @accept_word(["rows", "row"]) {
    @expected("which rows, such as “rows 1-6” or “last 6 rows”,")
  }
}

// Reads "6 rows" or "row", and gives the index of the first.
fn Reader.last_rows(edit self, end: Size) -> Size {
  count: Int = if @is_at_digit() {
    @number()
  } else if @rest.starts_with("rows") {
    @expected("a number")
  } else {
    1
  }

  @expect_rows()
  if count == 0 { refuse("A repeat needs at least one row.") }
  if count > end {
    refuse("The last {count} rows can't be repeated, with only {end} above this.")
  }

  end - count
}

// Reads "rows 1-6" or "row 6", and gives the index of the first.
fn Reader.numbered_rows(edit self, end: Size) -> Size {
  @expect_rows()
  first = @number()
  last = if @accept("-") or @accept("–") { @number() } else { first }
  if last != end {
    refuse("A repeat has to end at the row just above it, which is row {end}.")
  }

  if not (1 <= first <= last) {
    refuse("This repeat has to start at a row from 1 to {last}.")
  }

  first - 1
}

// Reads "twice more" or "14 (16, 18) more times".
fn Reader.more_times(edit self) -> List<Count> {
  more = @how_often() else @expected("how often, such as “3 more times”,")
  if not @accept_word(["more"]) {
    refuse("Without “more”, it isn't clear whether the first time counts. Say how many more times.")
  }

  _ = @accept_word(["times", "time"])
  more
}

fn Reader.parts(edit self) -> List<Part> {
  // "Knit" or "Purl" alone is that stitch to the end.
  var ahead = copy self
  if ahead.stitch_in_full() is some(stitch)
      and (ahead.rest.is_empty() or ahead.rest.starts_with(".")) {
    @rest = ahead.rest
    return [@open_stitch(0, stitch, @in_every_size(0))]
  }

  var parts: List<Part> = [@part(0)]
  while @accept(",") { parts.push(@part(parts.size)) }
  parts
}

fn Reader.part(edit self, id: Int) -> Part {
  if @accept("[") { return @bracketed(id, "]") }
  if @accept("(") { return @bracketed(id, ")") }
  if @accept("*") { return @starred(id) }
  if @stitch_in_full() is some(stitch) {
    until = @how_far() else @expected(an_ending)
    return @open_stitch(id, stitch, until)
  }

  stitch = @stitch()
  if @how_far() is some(until) { return @open_stitch(id, stitch, until) }
  step = @counted(stitch)
  until = @how_far()

  // "k1, p1 to end" is a common way to write a rib, in which both stitches are repeated.
  is_first = id == 0
  if until is not none and stitch.effect is :plain and not is_first {
    refuse(
      "For a rib, put both stitches in brackets, as in “[k1, p1] to end”. "
        + "To repeat just the last stitch, leave out its number, as in “k1, p to end”."
    )
  }

  // "k2 to end" could be a slip for "k2tog to end", or for "k2, k to end".
  if until is not none and step.counts.any(count => count != 1) {
    refuse(
      "Before “to”, leave out the number, as in “k to end”, or use brackets, as in “[k2] to end”."
    )
  }

  Part { id, steps: [step], until }
}

const an_ending = "“to end” or “to last 3 sts”"

fn Reader.open_stitch(self, id: Int, stitch: Stitch, until: List<Count>) -> Part {
  Part { id, steps: [Step { stitch, counts: @in_every_size(1) }], until }
}

fn Reader.bracketed(edit self, id: Int, closing: Str) -> Part {
  var steps: List<Step> = [@step()]
  while @accept(",") { steps.push(@step()) }
  if not @accept(closing) { @expected("“{closing}”") }
  if @how_far() is some(until) { return Part { id, steps, until } }
  times = @how_often() else @expected("how often to repeat, such as “8 times”,")
  Part { id, steps, times }
}

// Reads the rest of "*p2, k2; rep from * to end". "Rep from * 3 times" could mean 3 or 4 in all.
fn Reader.starred(edit self, id: Int) -> Part {
  var steps: List<Step> = [@step()]
  while @accept(",") and not @rest.starts_with("rep") { steps.push(@step()) }
  _ = @accept(";")
  if not (@accept_word(["repeat", "rep"]) and @accept("from") and @accept("*")) {
    @expected("“rep from *”")
  }

  until = @how_far() else @expected(an_ending)
  Part { id, steps, until }
}

// Reads "to end", "to last st" or "to last 3 (4, 5) sts", if one of those comes next.
fn Reader.how_far(edit self) -> List<Count>? {
  if not @accept_word(["to"]) { return none }
  if @accept_word(["end"]) { return @in_every_size(0) }
  if not @accept_word(["last"]) { @expected("“end” or “last”") }
  if @accept_word(["st", "stitch"]) { return @in_every_size(1) }
  @stitch_counts()
}

// Reads to the end of the line, and gives the count that's stated after a full stop, if any.
// `otherwise` is what else could have come next.
fn Reader.ending(edit self, otherwise: Str) -> List<Count>? {
  if not @accept(".") and not @rest.is_empty() { @expected(otherwise) }
  if @rest.is_empty() { return none }
  has_parentheses = @accept("(")
  if not @is_at_digit() { @expected("a count, such as “78 sts”, or “Note:”") }
  stated = @stitch_counts()
  if has_parentheses and not (@accept(")") or @accept(".)")) { @expected("“)”") }
  _ = @accept(".")
  if not @rest.is_empty() { @expected("“Note:” or the end of the line") }
  stated
}

// Reads "3 (4, 5) sts".
fn Reader.stitch_counts(edit self) -> List<Count> {
  counts = @numbers()
  if not @accept_word(["sts", "st", "stitches", "stitch"]) { @expected("“sts”") }
  counts
}

fn Reader.stitch_in_full(edit self) -> Stitch? {
  if @accept_word(["knit"]) { :k } else if @accept_word(["purl"]) { :p } else { none }
}

fn Reader.stitch(edit self) -> Stitch {
  // The longest name wins, so that k2tog isn't read as k2.
  stitch = Stitch.all.filter(it => @is_at_name(it)).max_by(it => it.name.size)
    else @expected("a stitch, such as k5, m1 or k2tog,")
  _ = @accept(stitch.name)
  stitch
}

fn Reader.step(edit self) -> Step {
  stitch = @stitch()
  @counted(stitch)
}

fn Reader.counted(edit self, stitch: Stitch) -> Step {
  counts = if stitch.effect is :plain { @numbers() } else { @how_often() else @in_every_size(1) }
  Step { stitch, counts }
}

// Only a plain stitch has its count joined to it, so "m12" isn't m1 twice.
fn Reader.is_at_name(self, stitch: Stitch) -> Bool {
  after = @rest.strip_prefix(stitch.name) else return false
  if after.is_empty() { return true }
  after[0] is not 'a'..='z' and (stitch.effect is :plain or not after[0].is_digit())
}

// Reads "twice", "8 (9, 10) times" or "x8", if one of those comes next.
fn Reader.how_often(edit self) -> List<Count>? {
  if @accept("once") { return @in_every_size(1) }
  if @accept("twice") { return @in_every_size(2) }
  if @accept("x") or @accept("×") { return @numbers() }
  if not @is_at_digit() { return none }
  counts = @numbers()
  _ = @accept("times")
  counts
}

fn Reader.in_every_size(self, count: Count) -> List<Count> { List.filled(@size_count, count) }

// Reads "30", which is for every size, or "30 (34, 38)".
fn Reader.numbers(edit self) -> List<Count> {
  first = @number()
  if not @accept("(") { return @in_every_size(first) }
  var counts: List<Count> = [first, @number()]
  while @accept(",") { counts.push(@number()) }
  if not @accept(")") { @expected("“)”") }
  if counts.size != @size_count {
    sizes = @size_count.with_noun("size", "sizes")
    refuse("There are {counts.size} numbers in a list, but the pattern has {sizes}.")
  }

  counts
}

const digit = ascii_set("0123456789")

fn Reader.number(edit self) -> Count {
  if not @is_at_digit() { @expected("a number") }
  digits = Text(@rest.first_bytes(@rest.bytes.skip(0, digit)))
  _ = @accept(digits)
  if digits.to_int() is some(number) and Count.of(number) is some(count) { return count }
  refuse("No number can be over 9,999.")
}
