// Sends an editor's decisions, and stops one if the size has changed since they could have read it.
import calls
import ../../share/instructions { Instructions }
import ../../share/status { Verdict }
import ../../src/reviews { Remark, SizeOnScreen }

// `shown` is none while the size can't be shown, as when its pattern has been taken back. What
// comes back is compared with what was there before, so declare this in a view that outlasts that.
pub helper watching(pattern_id: Text, shown: SizeOnScreen?) {
  live last_shown = calls.keep_previous(shown)

  // deciding_on misses a change that comes with a sign-in, or that brings the buttons back with
  // other labels. So after a gap it's given what was shown before, and the server compares that.
  var before_gap: SizeOnScreen? = none

  // It also takes all that comes with a reply for the editor's own doing, however late that is. So
  // this has the instructions of their last press, until they're warned.
  var pressed_on: Instructions? = none

  live decision = calls.deciding_on(
    unread(@last_shown.value, @pressed_on) else @before_gap else @last_shown.value else blank
  )

  task remember {
    run while (shown is none or Server.session_ended) and @before_gap is none

    @before_gap = @last_shown.value
  }

  pub fn decide(verdict: Verdict, note: Remark) {
    @pressed_on = @decision.seen.value.instructions
    await Server.reviews.decide(pattern_id, @decision.seen, verdict, note) catch error {
      if error.code != "changed_elsewhere" { fail error }
      @pressed_on = none
      @before_gap = none
      fail calls.invalid(warning)
    }

    @before_gap = none
  }
}

// If the size has been corrected since that press, gives it with no instructions, which the server
// always refuses. Sending the old ones again could be taken for another try of the same press.
fn unread(shown: SizeOnScreen?, pressed_on: Instructions?) -> SizeOnScreen? {
  size = try shown
  if size.instructions == try pressed_on { return none }
  SizeOnScreen { ..blank, size_id: size.size_id }
}

// These are deciding_on's words, so that an editor gets the same warning either way.
pub const warning =
  "That wasn't saved, because this has changed since you opened it. Please check it and try again."

// No size is ever like this, since each has a name and a cast-on.
const blank = SizeOnScreen {
  size_id: 0,
  instructions: Instructions { size_name: "", cast_on: 0, lines: [] },
  last_decided_at: none,
}
