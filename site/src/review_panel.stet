// What an editor has said of a size, and the form in which they say it.
import icons { Icon }
import widgets/relative_time { RelativeTime }
import widgets/toasts
import ../../share/standings { ShownReview, SizeStatus, review_of }
import ../../share/status { Verdict }
import ../../src/reviews { Remark }
import ../../src/sheets { Sheet }
import ./warning { size_watch }

// The latest decision on a size, and whether a correction has ended it.
pub view ReviewNote(review: ShownReview, size_name: Str) {
  live stands = review.outdated is none

  <div
    class="alert review-note"
    class.success={@stands and review.verdict is :approved}
    class.warning={@stands and review.verdict is :returned}
  >
    <WhatWasSaid review={review} size_name={size_name}/>
    if not @stands {
      <p>
        match review.verdict {
          :approved => "Its instructions have changed since, which canceled that approval."
          :returned => "Its instructions have been corrected since."
        }
      </p>
    }
  </div>
}

// The returns that "All sizes" shows: those that stand, and those that keep a size from the button.
pub view ReturnNotes(sheet: Sheet) {
  for size in sheet.sizes {
    review = review_of(sheet.reviews, size.id) else continue
    if size.status is :returned {
      <ReviewNote review={review} size_name={size.name}/>
    } else if review.is_back_as_returned {
      <LeftOutNote review={review} size_name={size.name}/>
    }
  }
}

view LeftOutNote(review: ShownReview, size_name: Str) {
  <div class="alert review-note warning">
    <WhatWasSaid review={review} size_name={size_name}/>
    <p>
      "Size {size_name} is as it was when it was returned, since it was changed and then changed "
      "back. So it isn't approved along with other sizes, and has to be decided on its own screen."
    </p>
  </div>
}

view WhatWasSaid(review: ShownReview, size_name: Str) {
  <p>
    <strong>"{review.editor} {review.verdict.name} size {size_name}"</strong>
    " "
    <RelativeTime at={review.decided_at} is_past={true}/>
  </p>
  if not review.note.is_empty() { <blockquote>{review.note}</blockquote> }
}

// `problem` says why the size can't be approved, and is offered as the note for returning it.
pub view DecisionForm(sheet: Sheet, size: SizeStatus, watch: size_watch, problem: Text?) {
  live next = sheet.sizes.first_where(other => other.id != size.id and other.status.needs_editor())

  fn decide(verdict: Verdict, note: Remark) {
    await watch.decide(verdict, note)
    toasts.show("Size {size.name} {verdict.name}.", kind: :success)
  }

  // allow(unchecked-edit): the note only starts as a suggestion, and replaces nothing.
  <form
    class="card decision"
    on.submit={
      await decide(form)
      form.reset()
    }
  >
    <h2>"Your decision"</h2>
    if problem is not none {
      <p class="muted">"It can't be approved until its count adds up."</p>
    }
    <div>
      <label>
        "Note for the designer" <textarea name="note" value={problem else ""}></textarea>
      </label>
    </div>
    <div class="row">
      if size.status is not :approved {
        <button class="primary" name="verdict" value="approved" disabled={problem is not none}>
          <Icon name={icons.check}/>
          "Approve {size.name}"
        </button>
      }
      <button name="verdict" value="returned">
        <Icon name={icons.undo_2}/>"Return {size.name}"
      </button>
    </div>
    if @next is some(next) {
      <a href="/patterns/{sheet.id}/sizes/{next.id}">"Next to review: {next.name}"</a>
    }
  </form>
}
