// A pattern as it's saved, and what corrections and decisions do to its approvals and returns.
import calls
import server/store
import ../share/design { Design }
import ../share/instructions { Instructions }
import ../share/status { Counted, Standing, Status, Verdict }
import ./rules

// A form shows the message that follows each `where`.
pub type Title = Text
  where not it.is_blank() and it.char_count() <= 80, "Enter a title of up to 80 characters."

pub type Issue = Text where it.char_count() <= 40, "Keep the issue to 40 characters."

pub type Description = Text
  where it.char_count() <= 1_000, "Keep the description to 1,000 characters."

// None of this is knitted from, so changing it cancels no approval.
pub data Details { title: Title, issue: Issue = "", description: Description = "" }

// What an editor said of one size, and the instructions that they said it of.
pub data Decision {
  verdict: Verdict,
  note: Text,
  editor_id: Text,
  decided_at: Moment,
  instructions: Instructions,
}

// An outdated decision is kept, so that the editor can see what has changed since. Only this
// module can make a Review, so a mutation can't decide without `Pattern.decide`.
pub type Review { pub readonly decision: Decision, pub readonly is_outdated: Bool = false }

pub Review is store.Row

pub data Pattern {
  details: Details,
  design: Design,
  edited_at: Moment,
  is_sent: Bool = false,
  reviews: Map<Int, Review> = Map(),  // The latest for each size, by its id.
}

pub fn Pattern.standing(self, size_id: Int) -> Standing {
  review = @reviews.get(size_id) else return :unreviewed
  if review.is_outdated { :outdated } else { :stands(review.decision.verdict) }
}

pub fn Pattern.is_approved(self, size_id: Int) -> Bool {
  claim result
    == (@reviews.get(size_id) is some(review)
      and not review.is_outdated
      and review.decision.verdict is :approved)

  @standing(size_id) is :stands(:approved)
}

pub spec fn Pattern.is_returned(self, size_id: Int) -> Bool {
  @reviews.get(size_id) is some(review)
    and not review.is_outdated
    and review.decision.verdict is :returned
}

// Whether the size was returned, and has since been changed and changed back.
pub fn Pattern.is_back_as_returned(self, size_id: Int) -> Bool {
  @reviews.get(size_id) is some(review)
    and review.is_outdated
    and review.decision.verdict is :returned
    and @design.instructions(size_id) == review.decision.instructions
}

// This looks at no row, so it costs the same however long the pattern is.
pub fn Pattern.is_ready(self) -> Bool {
  @is_sent and @design.sizes.all(size => @is_approved(size.id))
}

pub fn Pattern.status_at(self, position: Size) -> Status {
  claim (result is :approved) == @is_approved(@design.sizes[position].id)
  claim (result is :returned) == @is_returned(@design.sizes[position].id)

  // Counting takes a pass over every row, and most sizes on the chart were decided long ago.
  standing = @standing(@design.sizes[position].id)
  if standing is :stands(verdict) { return status.of_decided(verdict) }

  instructions = @design.instructions_at(position)
  counted: Counted = if instructions.adds_up() {
    :adds_up
  } else if instructions.lines.is_empty() {
    :no_rows
  } else {
    :has_mistake
  }

  status.of_undecided(counted, @is_sent, is_corrected: standing is :outdated)
}

// Whether each approval and each return has survived if its size's instructions are the same, and
// only then. If this weren't opaque, it would swamp the proofs of the store's rules.
pub spec fn keeps_just_unchanged(before: Pattern, after: Pattern) -> Bool {
  opaque

  every size_id: Int {
    is_unchanged = after.design.instructions(size_id) is some(instructions)
      and before.design.instructions(size_id) == instructions
    after.is_approved(size_id) == (before.is_approved(size_id) and is_unchanged)
      and after.is_returned(size_id) == (before.is_returned(size_id) and is_unchanged)
  }
}

// Returns the pattern with a new design. Every correction goes through here.
pub fn Pattern.corrected(self, design: Design, now: Moment) -> Pattern {
  claim result.design == design
  claim result.details == @details and result.is_sent == @is_sent
  claim keeps_just_unchanged(self, result)

  // It neither makes up a decision nor brings one back.
  claim every size_id, review in result.reviews {
    @reviews.get(size_id) is some(earlier)
      and review.decision == earlier.decision
      and (review.is_outdated or not earlier.is_outdated)
  }

  // So saving the result keeps the store's rules.
  claim rules.cancels_just_changed_sizes(self, result)
  claim if rules.approved_sizes_add_up(self) { rules.approved_sizes_add_up(result) }

  var reviews = Map<Int, Review>()
  for size_id, review in @reviews {
    instructions = design.instructions(size_id) else continue
    has_changed = @design.instructions(size_id) != instructions
    reviews[size_id] = Review { ..review, is_outdated: review.is_outdated or has_changed }
  }

  Pattern { ..self, design, reviews, edited_at: now }
}

// Records a decision, unless it approves a size that doesn't add up.
pub fn Pattern.decide(edit self, size_id: Int, decision: Decision) {
  require @design.instructions(size_id) == decision.instructions

  claim succeeds == (decision.verdict is :returned or decision.instructions.adds_up())
  claim if succeeds { @is_approved(size_id) == (decision.verdict is :approved) }
  claim if succeeds { identical(@reviews.get(size_id), some(Review { decision })) }
  claim identical(self, Pattern { ..old self, reviews: @reviews })
  claim every other: Int {
    other == size_id or identical(@reviews.get(other), (old @reviews).get(other))
  }

  // So saving the result keeps the store's rules.
  claim rules.cancels_just_changed_sizes(old self, self)
  claim if rules.approved_sizes_add_up(old self) { rules.approved_sizes_add_up(self) }

  if decision.verdict is :approved and not decision.instructions.adds_up() {
    why: Str = if decision.instructions.lines.is_empty() {
      "it has no rows"
    } else {
      "its stitch count doesn't add up"
    }

    fail calls.invalid("Size {decision.instructions.size_name} can't be approved, since {why}.")
  }

  @reviews[size_id] = Review { decision }
}

// Whether this editor's approval stands, with no note, on the size's instructions, which add up.
pub spec fn Pattern.is_newly_approved(self, size_id: Int, editor_id: Text, now: Moment) -> Bool {
  opaque

  @reviews.get(size_id) is some(review)
    and not review.is_outdated
    and review.decision.verdict is :approved
    and review.decision.note == ""
    and review.decision.editor_id == editor_id
    and review.decision.decided_at == now
    and @design.instructions(size_id) returns _
    and @design.instructions(size_id) == review.decision.instructions
    and review.decision.instructions.lines.size > 0
    and review.decision.instructions.reaches_the_end()
}

// Returns the pattern with each of these sizes approved, with no note.
pub fn Pattern.with_approvals(self, size_ids: [Int], editor_id: Text, now: Moment) -> Pattern {
  claim if succeeds {
    identical(result, Pattern { ..self, reviews: result.reviews })
  }

  claim if succeeds {
    every size_id: Int {
      if size_ids.has(size_id) {
        result.is_newly_approved(size_id, editor_id, now)
      } else {
        identical(result.reviews.get(size_id), @reviews.get(size_id))
      }
    }
  }

  // So saving the result keeps the store's rules.
  claim if succeeds and @is_sent { rules.is_decided_by(editor_id, self, result) }
  claim if succeeds { rules.returns_are_current(self, result) }
  claim if succeeds { rules.cancels_just_changed_sizes(self, result) }
  claim if succeeds and rules.approved_sizes_add_up(self) { rules.approved_sizes_add_up(result) }

  var approved = copy self
  for done, size_id in size_ids {
    invariant identical(approved, Pattern { ..self, reviews: approved.reviews })
    invariant every other: Int {
      if size_ids[..done].has(other) {
        approved.is_newly_approved(other, editor_id, now)
      } else {
        identical(approved.reviews.get(other), @reviews.get(other))
      }
    }

    instructions = @design.instructions(size_id) else panic("only a size that's there is approved")
    approved.decide(size_id, Decision {
      verdict: :approved,
      note: "",
      editor_id,
      decided_at: now,
      instructions,
    })
  }

  approved
}
