// Puts a size's failure into words.
import ./design { PlacedRepeat }
import ./instructions { LinePart, max_count }
import ./notation { stitches }
import ./working { Fault }

// Rows are numbered from 1. `time` is none for a row that the size works only once.
pub type Place = row(number: Int, time: Int?) | repeat(PlacedRepeat)

// `previous` is what the size worked last, if anything.
pub data Failure { place: Place, previous: Place?, available: Int, fault: Fault }

// Gives "row 3", "row 3 (3rd time)" or "the repeat of rows 1-6".
pub fn Place.label(self) -> Text {
  match self {
    :row(number, none) => "row {number}"
    :row(number, some(time)) => "row {number} ({notation.ordinal(time)} time)"
    :repeat(placed) => "the repeat of {notation.repeated_rows(placed)}"
  }
}

// Why an open part can't stop where it should.
type Snag = too_few(until: Int) | uses_no_stitch | uneven(each_time: Int, span: Int)

fn snag_of(part: LinePart, remaining: Int) -> Snag {
  until = part.until else panic("only an open part gets stuck")
  if remaining < until { return :too_few(until) }
  each_time = working.takes_each_time(part)
  if each_time == 0 { :uses_no_stitch } else { :uneven(each_time, remaining - until) }
}

pub fn Failure.sentence(self) -> Text {
  subject: Text = match @place {
    :row(number, none) => "Row {number}"
    :row(number, some(time)) => "Row {number}, the {notation.ordinal(time)} time,"
    :repeat(placed) => "The repeat of {notation.repeated_rows(placed)}"
  }

  source: Text = match @previous {
    some(:row(number, _)) => "row {number}"
    some(repeat) => repeat.label()
    none => "the cast-on"
  }

  supply: Text = "{source} leaves {@available.with_commas()}"
  match @fault {
    :miscounted(needed) => "{subject} uses {stitches(needed)}, but {supply}."
    :too_many(makes) =>
      "{subject} would leave {stitches(makes)}, which is over {max_count.with_commas()}."
    :misstated(makes, stated) =>
      "{subject} leaves {stitches(makes)}, but the pattern says {stated.with_commas()}."
    :stuck(part, remaining) => {
      why: Text = match snag_of(part, remaining) {
        :too_few(_) if remaining < 0 =>
          "the row uses {stitches(@available - remaining)} before it, but {supply}"
        :too_few(until) => "{only(remaining)} for the last {until.with_commas()}"
        :uses_no_stitch => "it uses no stitch, with {remaining.with_commas()} remaining"
        :uneven(each_time, span) => "a repeat of {each_time.with_commas()} goes into {stitches(span)} with {(span % each_time).with_commas()} over"
      }

      "{subject} can't work “{notation.line_part_text(part)}”: {why}."
    }
  }
}

fn only(remaining: Int) -> Text {
  match remaining {
    0 => "no stitches remain"
    1 => "only 1 stitch remains"
    else => "only {stitches(remaining)} remain"
  }
}

// Says what's wrong in a few words, for a cell of a table.
pub fn in_brief(fault: Fault, available: Int) -> Text {
  match fault {
    :miscounted(needed) => shortfall(available, needed)
    :too_many(_) => "over {max_count.with_commas()}"
    :misstated(makes, stated) => "{makes}, not {stated}"
    :stuck(part, remaining) => match snag_of(part, remaining) {
      :too_few(until) => shortfall(remaining, until)
      :uses_no_stitch => "uses no stitch"
      :uneven(each_time, span) => "{(span % each_time).with_commas()} over"
    }
  }
}

// How far a row is from using what's on the needle.
pub fn shortfall(available: Int, needed: Int) -> Text {
  gap = (available - needed).abs().with_commas()
  if needed > available { "{gap} short" } else { "{gap} left over" }
}
