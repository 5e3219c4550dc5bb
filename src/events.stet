// The entries of a pattern's history. They name sizes as they were called at the time.
import ../share/design { GarmentSize }
import ../share/status { Verdict }
import ./pattern { Details, Pattern }

pub type Remark = Text where it.char_count() <= 2_000, "Keep it to 2,000 characters."

// `changed` has the sizes that are new or have new instructions, and `canceled` those of them that
// lost an approval.
pub data Correction { changed: List<Text>, removed: List<Text>, canceled: List<Text> }

pub data Decided { size_name: Text, verdict: Verdict, note: Text }

pub data Rewording { was: Text, now: Text }

// A detail that stayed the same is none.
pub data DetailsChange { title: Rewording?, issue: Rewording?, description: Rewording? }

pub type Event =
  | sent
  | taken_back
  | corrected(Correction)
  | decided(Decided)
  | commented(Text)
  | changed_details(DetailsChange)

pub data Entry { author_id: Text, at: Moment, event: Event }

// Returns none if no size is any different, as when they've only been put in another order.
pub fn Correction.between(before: Pattern, after: Pattern) -> Correction? {
  (old_design, new_design) = (before.design, after.design)
  changed = new_design.sizes.filter(
    size => new_design.instructions(size.id) != old_design.instructions(size.id)
  )
  removed = old_design.sizes.filter(size => new_design.position_of(size.id) is none)
  canceled = changed.filter(size => before.is_approved(size.id) and not after.is_approved(size.id))
  if changed.is_empty() and removed.is_empty() { return none }
  Correction { changed: names(changed), removed: names(removed), canceled: names(canceled) }
}

fn names(sizes: [GarmentSize]) -> List<Text> { sizes.map(size => Text(size.name)) }

pub fn DetailsChange.between(before: Details, after: Details) -> DetailsChange {
  DetailsChange {
    title: rewording(before.title, after.title),
    issue: rewording(before.issue, after.issue),
    description: rewording(before.description, after.description),
  }
}

fn rewording(was: Str, now: Str) -> Rewording? {
  if was == now { none } else { Rewording { was, now } }
}
