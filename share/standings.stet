// How each of a pattern's sizes stands with the editors, as its screens are told, and which of them
// the button on "All sizes" counts.
import ./instructions { Instructions }
import ./status { Status, Verdict }

pub data SizeStatus { key id: Int, name: Text, status: Status }

// `outdated` has the instructions that were decided on, if they've been corrected since.
pub data ShownReview {
  size_id: Int,
  verdict: Verdict,
  note: Text,
  editor: Text,
  decided_at: Moment,
  outdated: Instructions?,
  is_back_as_returned: Bool,
}

// The latest decision on this size, if there has been one.
pub fn review_of(reviews: [ShownReview], size_id: Int) -> read ShownReview? {
  reviews.first_where(review => review.size_id == size_id)
}

// Whether the button counts a size. The page and the server both go by this.
pub fn is_counted(status: Status, is_back_as_returned: Bool) -> Bool {
  status.needs_editor() and not is_back_as_returned
}

// A size that the button counts.
pub data WaitingSize { size_id: Int, last_decided_at: Moment? }

pub fn counted(sizes: [SizeStatus], reviews: [ShownReview]) -> List<WaitingSize> {
  sizes.filter_map(size => {
    review = review_of(reviews, size.id)
    if not is_counted(size.status, review?.is_back_as_returned else false) { return none }
    some(WaitingSize { size_id: size.id, last_decided_at: review?.decided_at })
  })
}
