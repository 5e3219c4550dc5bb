// Sends an editor's decisions, and stops one if the size has changed since they could have read it.
import calls
import ../../share/instructions { Instructions }
import ../../share/status { Verdict }
import ../../src/reviews { Remark, SizeOnScreen }

// `shown` is none while the size can't be shown, as when its pattern has been taken back. What
// comes back is compared with what was there before, so declare this in a view that outlasts that.
pub helper watching(pattern_id: Text, shown: SizeOnScreen?) {
  live last_shown = calls.keep_previous(shown)

  // deciding_on misses a change that comes with a sign-in, or that brings the buttons back with
  // other labels. So after a gap it's given what was shown before, and the server compares that.
  var before_gap: SizeOnScreen? = none
  live decision = calls.deciding_on(@before_gap else @last_shown.value else nothing_yet)

  task remember {
    run while (shown is none or Server.session_ended) and @before_gap is none

    @before_gap = @last_shown.value
  }

  pub fn decide(verdict: Verdict, note: Remark) {
    await Server.reviews.decide(pattern_id, @decision.seen, verdict, note) catch error {
      if error.code != "changed_elsewhere" or @before_gap is none { fail error }
      @before_gap = none
      fail calls.invalid(warning)
    }

    @before_gap = none
  }
}

// These are deciding_on's words, so that an editor gets the same warning either way.
pub const warning =
  "That wasn't saved, because this has changed since you opened it. Please check it and try again."

// This is never sent, since there's no form until the size has been shown.
const nothing_yet = SizeOnScreen {
  size_id: 0,
  instructions: Instructions { size_name: "", cast_on: 0, lines: [] },
  last_decided_at: none,
}
