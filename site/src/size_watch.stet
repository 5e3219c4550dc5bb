// Sends an editor's decisions, and stops one if the size has changed since they could have read it.
import calls
import ../../share/instructions { Instructions }
import ../../share/status { Verdict }
import ../../src/reviews { Remark, SizeOnScreen }

// `shown` is none while the size can't be shown, as when its pattern has been taken back. What comes
// back is compared with what was there before, so declare this in a view that outlasts such a gap.
pub helper watching(pattern_id: Text, shown: SizeOnScreen?) {
  live last_shown = calls.keep_previous(shown)

  // deciding_on would take a change that comes with a sign-in for the editor's own. So the first
  // decision after one is sent with what was shown before it, for the server to compare.
  var before_sign_in: SizeOnScreen? = none
  live decision = calls.deciding_on(@before_sign_in else @last_shown.value else nothing_yet)

  task remember {
    run while Server.session_ended

    if @before_sign_in is none { @before_sign_in = @last_shown.value }
  }

  pub fn decide(verdict: Verdict, note: Remark) {
    await Server.reviews.decide(pattern_id, @decision.seen, verdict, note) catch error {
      if error.code == "changed_elsewhere" { @before_sign_in = none }
      fail error
    }

    @before_sign_in = none
  }
}

// This is never sent, since there's no form until the size has been shown.
const nothing_yet = SizeOnScreen {
  size_id: 0,
  instructions: Instructions { size_name: "", cast_on: 0, lines: [] },
  last_decided_at: none,
}
