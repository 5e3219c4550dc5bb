// What an editor can do on "All sizes" about the sizes that are waiting for them.
import calls { Seen }
import icons { Icon }
import widgets/toasts
import ../../share/notation
import ../../share/standings { WaitingSize, review_of }
import ../../src/reviews
import ../../src/sheets { Sheet }
import ./size_watch { warning }

pub view ReviewButtons(sheet: Sheet, approver: approving) {
  live waiting = standings.counted(sheet.sizes, sheet.reviews)

  if sheet.sizes.first_where(it => it.status.needs_editor()) is some(size) {
    <div class="row">
      if not @waiting.is_empty() {
        <button on.click={await approver.approve(event)}>
          <Icon name={icons.check_check}/>"Approve {@waiting.size.with_noun("size", "sizes")}"
        </button>
      }
      <a class="button primary" href="/patterns/{sheet.id}/sizes/{size.id}">
        "Review size {size.name}"
      </a>
    </div>
  }
}

// Approves the waiting sizes, and stops a press if one has changed since the editor could have read
// it. `calls.deciding_on` would let that through whenever the button's label changed with it.
// `shown` is none while the pattern is taken back, so declare this in a view that outlasts that.
pub helper approving(shown: Sheet?) {
  // The pattern as it was first shown, or as it was at the last warning.
  var noticed: Sheet? = none
  var was_just_warned = false
  var stopped_at: F64? = none  // The time stamp of the last press that wasn't sent.

  // `warn` can't do this itself, since `shown` lacks what came with a refusal until that's drawn.
  task remember {
    run while @was_just_warned or (@noticed is none and shown is not none)

    if shown is not none { @noticed = shown }
    @was_just_warned = false
  }

  fn warn() {
    @was_just_warned = true
    fail calls.invalid(warning)
  }

  pub fn approve(press: PointerEvent) {
    sheet = shown else panic("there's no button without a sheet")
    sizes = standings.counted(sheet.sizes, sheet.reviews)
    is_noticed = sizes.all(size => @noticed is some(before) and is_same(size, sheet, before))
    if not is_noticed or (@stopped_at is some(first_at) and is_second_half(press, first_at)) {
      @stopped_at = press.time_stamp
      warn()
    }

    // allow(unchecked-edit): these have just been compared with what the editor could have read.
    names = await Server.reviews.approve_waiting(
      sheet.id,
      sheet.design,
      Seen.of(sizes),
    ) catch error {
      if error.code == "changed_elsewhere" { warn() }
      fail error
    }

    toasts.show("Approved {notation.sizes(names)}.", kind: :success)
  }
}

// Whether this is the rest of a double click, or another tap or key within half a second. The page
// drops those by itself, but only after a press that calls a mutation.
fn is_second_half(press: PointerEvent, first_at: F64) -> Bool {
  is_tap_or_key = press.touch or press.click_count == 0
  press.click_count > 1 or (is_tap_or_key and press.time_stamp - first_at < 500.0)
}

fn is_same(size: WaitingSize, sheet: Sheet, before: Sheet) -> Bool {
  sheet.design.instructions(size.size_id) == before.design.instructions(size.size_id)
    and size.last_decided_at == review_of(before.reviews, size.size_id)?.decided_at
}
