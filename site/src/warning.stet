// The editor's warning. Every press that decides is sent from this file, under one rule:
//
//     A press is stopped once if a size that it decides on isn't as the editor last read it.
//
// A page can't tell what has been read, so each screen has a watch, whose `as_read` is what they're
// taken to have read. Their watches are meant to differ in the ways below, which src/warnings.tests
// checks. A watch has to outlast its pattern's being taken back, so its screen's view declares it.
//
//                                         | On a size's own screen        | On "All sizes"
//   A button that a change in view brings | works, if they hadn't pressed | is stopped
//   A change that's undone in view        | stops the next press          | stops nothing
import calls { CallError, Seen }
import ../../share/instructions { Instructions }
import ../../share/standings { WaitingSize, review_of }
import ../../share/status { Verdict }
import ../../src/reviews { Remark, SizeOnScreen }
import ../../src/sheets { Lookup, Sheet }

// These are deciding_on's words, so that an editor gets the same warning whatever stops them.
const words =
  "That wasn't saved, because this has changed since you opened it. Please check it and try again."

// Whether deciding_on or the server has stopped a press.
fn calls_for_warning(error: CallError) -> Bool { error.code == "changed_elsewhere" }

fn sheet_in(lookup: Lookup) -> Sheet? {
  if lookup is :found(sheet) { sheet } else { none }
}

// All that there is to read of a size. Both watches tell a change by this.
fn size_in(sheet: Sheet?, size_id: Int) -> SizeOnScreen? {
  found = try sheet
  SizeOnScreen {
    size_id,
    instructions: try found.design.instructions(size_id),
    last_decided_at: review_of(found.reviews, size_id)?.decided_at,
  }
}

// ## A size's own screen

pub helper size_watch(id: Text, lookup: Lookup, size_id: Int) {
  live shown = size_in(sheet_in(lookup), size_id)
  live last_shown = calls.keep_previous(@shown)
  var earlier = Earlier {}
  live as_read = @earlier.as_read(@last_shown.value)
  live decision = calls.deciding_on(@as_read else without_instructions(size_id))

  task remember {
    run while (@shown is none or Server.session_ended) and @earlier.before_gap is none

    @earlier.before_gap = @last_shown.value
  }

  fn warn() {
    @earlier = Earlier {}
    fail calls.invalid(words)
  }

  pub fn decide(verdict: Verdict, note: Remark) {
    @earlier.at_press = @decision.seen.value.instructions
    await Server.reviews.decide(id, @decision.seen, verdict, note) catch error {
      if calls_for_warning(error) { warn() }
      fail error
    }

    @earlier.before_gap = none
  }
}

// What the screen had at the two moments after which deciding_on can miss a change.
type Earlier {
  // It misses one that comes with a sign-in, or that brings the buttons back with other labels.
  before_gap: SizeOnScreen? = none,

  // It takes all that comes with a reply for the editor's own doing, however late that is.
  at_press: Instructions? = none,
}

// Gives none if the editor has read no instructions that they could now decide on.
fn Earlier.as_read(self, last_shown: SizeOnScreen?) -> SizeOnScreen? {
  size = try last_shown
  if @at_press is some(pressed_on) and pressed_on != size.instructions { return none }
  @before_gap else size
}

// How a press tells the server that no instructions have been read. No size is like this, so it's
// refused. The press still has to be sent, or the editor wouldn't hear that an unanswered one was
// saved, and with the old instructions it could be taken for another try of that one.
fn without_instructions(size_id: Int) -> SizeOnScreen {
  instructions = Instructions { size_name: "", cast_on: 0, lines: [] }
  SizeOnScreen { size_id, instructions, last_decided_at: none }
}

// ## "All sizes"

// deciding_on won't do here, since it lets a press through whenever the button's label has changed.
pub helper all_sizes_watch(lookup: Lookup) {
  live shown = sheet_in(lookup)
  var as_read: Sheet? = none  // As it was first shown, or as it was at the last warning.
  var was_just_warned = false
  live double_press = double_presses()

  // `warn` can't do this itself, since `shown` lacks what came with a refusal until that's drawn.
  task remember {
    run while @was_just_warned or (@as_read is none and @shown is not none)

    if @shown is not none { @as_read = @shown }
    @was_just_warned = false
  }

  fn warn() {
    @was_just_warned = true
    fail calls.invalid(words)
  }

  // Approves the sizes that the button counts, and returns their names.
  pub fn decide(sizes: List<WaitingSize>, press: PointerEvent) -> List<Text> {
    sheet = @shown else panic("there's no button without a sheet")
    is_read = sizes.all(it => size_in(@as_read, it.size_id) == size_in(sheet, it.size_id))
    if not is_read or @double_press.ends_with(press) {
      @double_press.start_with(press)
      warn()
    }

    // allow(unchecked-edit): these have just been compared with what the editor has read.
    await Server.reviews.approve_waiting(sheet.id, sheet.design, Seen.of(sizes)) catch error {
      if calls_for_warning(error) { warn() }
      fail error
    }
  }
}

// The page drops the second half of a double press by itself, but only if the first called a
// mutation. This finds the second half of one that was stopped before that.
helper double_presses() {
  var stopped_at: F64? = none

  pub fn start_with(stopped: PointerEvent) { @stopped_at = stopped.time_stamp }

  // Whether this is the rest of a double click, or another tap or key within half a second.
  pub fn ends_with(press: PointerEvent) -> Bool {
    first_at = @stopped_at else return false
    is_tap_or_key = press.touch or press.click_count == 0
    press.click_count > 1 or (is_tap_or_key and press.time_stamp - first_at < 500.0)
  }
}
