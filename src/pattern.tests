import ../share/design { GarmentSize, Part, PlacedRepeat, Row, RowRepeat, Step, max_steps }
import ../share/instructions { Count }
import ../share/stitches { Stitch }
import ./helpers/samples {
  approved_hat, decision_on, design_of, hat, hat_rows, returned_hat, three_sizes,
}

// For the tests that break a rule on purpose. It's here since only this module can build a Review.
pub fn forged(decision: Decision, is_outdated: Bool = false) -> Review {
  Review { decision, is_outdated }
}

fn statuses(pattern: Pattern) -> List<Status> {
  List.filled_by(pattern.design.sizes.size, position => pattern.status_at(position))
}

fn after(design: Design) -> List<Status> {
  statuses(approved_hat().corrected(design, Moment.epoch()))
}

test "a size that doesn't add up can be returned, but not approved" {
  var pattern = hat("k16 (21, 24)")
  expect statuses(pattern) == [:waiting, :miscounted, :waiting]
  expect pattern.decide(1, decision_on(pattern, 1, :approved)) fails e
    and e.message == "Size M can't be approved, since its stitch count doesn't add up."
  pattern.decide(1, decision_on(pattern, 1, :returned))
  expect statuses(pattern) == [:waiting, :returned, :waiting]
}

test "a size with no rows can't be approved" {
  var pattern = hat("")
  expect pattern.decide(0, decision_on(pattern, 0, :approved)) fails e
    and e.message == "Size S can't be approved, since it has no rows."
}

test "a correction cancels just the sizes that it changes" {
  expect after(design_of(hat_rows)) == [:approved, :approved, :approved]
  expect after(design_of(hat_rows.replace("15", "16"))) == [:approved, :miscounted, :approved]
  expect after(design_of("{hat_rows}, m1 0 (0, 2) times")) == [:approved, :approved, :corrected]
}

test "a change that leaves the count alone still cancels" {
  changed = each(hat_rows.replace("k2tog", "ssk"), "{hat_rows}. Note: Change color.")
  expect after(design_of(changed)) == [:corrected, :corrected, :corrected]
}

test "a row that's added for one size leaves the others approved, though their rows renumber" {
  var design = design_of("k24\n{hat_rows}")
  design.rows[0].row.is_worked = [false, false, true]
  expect after(design) == [:approved, :approved, :corrected]
}

test "a new cast-on or name cancels its size, and moving or removing sizes cancels none" {
  [small, medium, large] = three_sizes() else panic("there are three")
  design = design_of(hat_rows)
  expect after(design.with_sizes([large, small])) == [:approved, :approved]
  changed = [GarmentSize { ..small, cast_on: 17 }, GarmentSize { ..medium, name: "XL" }, large]
  expect after(design.with_sizes(changed)) == [:miscounted, :corrected, :approved]
}

test "undoing a correction doesn't bring the approval back" {
  broken = approved_hat().corrected(design_of(hat_rows.replace("15", "16")), Moment.epoch())
  expect statuses(broken.corrected(design_of(hat_rows), Moment.epoch()))
    == [:approved, :corrected, :approved]
}

test "a returned size stays returned until its own instructions change" {
  [small, medium, large] = three_sizes() else panic("there are three")
  designs = [
    design_of(hat_rows.replace("15", "16")),
    design_of("{hat_rows}, m1 0 (0, 2) times"),
    design_of(hat_rows).with_sizes([large, medium, small]),
  ]

  expect designs.map(design => statuses(returned_hat().corrected(design, Moment.epoch()))) == [
    [:returned, :miscounted, :returned],
    [:returned, :approved, :corrected],
    [:returned, :approved, :returned],
  ]
}

type Third = Int where 0 <= it <= 2

test "changing a size's number cancels that size and no other" (row: Third, size: Third, to: u8) {
  var design = design_of(hat_rows)
  is_same = design.rows[row].row.parts[0].steps[0].counts[size] == to
  design.rows[row].row.parts[0].steps[0].counts[size] = to
  for position, shown in after(design) {
    expect (shown is :approved) == (is_same or position != size)
  }
}

test "a part that only one size works leaves the others approved" {
  added = each("[k2, p2] 0 (0, 1) times", "[yo, k2tog] 0 (0, 2) times", "[k0 (0, 2)] twice")
  expect after(design_of("{hat_rows}, {added}")) == [:approved, :approved, :miscounted]
}

// A number for each size, which is often 0 or 1, since those are printed differently.
type Graded = (Third, Third, Third)

fn graded(numbers: Graded) -> List<Count> { [numbers.0, numbers.1, numbers.2] }

type Slip =
  | renumber(row: Third, size: Third)
  | skip(row: Third, size: Third)
  | swap(row: Third, other: Third)
  | restitch(row: Third, stitch: Stitch)
  | add_part(row: Third, counts: Graded, times: Graded?)
  | add_step(row: Third, counts: Graded)
  | repeat(row: Third, size: Third, times: Third)
  | annotate(row: Third)
  | open(row: Third, until: Graded)
  | state(row: Third, counts: Graded?)
  | repeat_rows(row: Third, other: Third, more: Graded, stated: Graded?)

fn slipped(design: Design, slip: Slip) -> Design {
  var rows = copy design.rows, repeats = copy design.repeats
  match slip {
    :renumber(row, size) => rows[row].row.parts[0].steps[0].counts[size] += 1
    :skip(row, size) => rows[row].row.is_worked[size] = false
    :swap(row, other) => rows.swap(row, other)
    :restitch(row, stitch) => rows[row].row.parts[0].steps[0].stitch = stitch
    :add_part(row, counts, times) => if has_room(rows[row].row) {
      steps: List<Step> = [Step { stitch: :p, counts: graded(counts) }]
      rows[row].row.parts.insert(0, Part { id: 0, steps, times: times.map(graded) })
    }
    :add_step(row, counts) => if has_room(rows[row].row) {
      rows[row].row.parts[0].steps.push(Step { stitch: :yo, counts: graded(counts) })
    }
    :repeat(row, size, times) => {
      var each_size: List<Count> = rows[row].row.parts[0].times else [1, 1, 1]
      each_size[size] = times
      rows[row].row.parts[0] = Part { ..rows[row].row.parts[0], times: each_size, until: none }
    }
    :annotate(row) => rows[row].row.note = "Change color."
    :open(row, until) => {
      rows[row].row.parts[0] = Part { ..rows[row].row.parts[0], times: none, until: graded(until) }
    }
    :state(row, counts) => rows[row].row.stated = counts.map(graded)
    :repeat_rows(row, other, more, stated) => {
      (start, end) = (min(row, other), max(row, other) + 1)
      repeat = RowRepeat { more: graded(more), stated: stated.map(graded) }
      repeats.retain(it => it.end <= start or end <= it.start)
      repeats.push(PlacedRepeat { id: "", start, end, repeat })
    }
  }

  Design { ..design, rows, repeats: repeats.sorted_by(it => it.start) }
}

fn has_room(row: Row) -> Bool { row.parts.sum(part => part.steps.size) < max_steps }

// What a knitter of one size would be handed. This reads the pattern's own numbers, and calls none
// of the code that picks out or writes a size's instructions.
fn printed(design: Design, size: Size) -> List<Text> {
  var page = List<Text>()
  for index, placed in design.rows {
    if not placed.row.is_worked[size] { continue }
    var phrases = List<Text>()
    for part in placed.row.parts {
      var inside = List<Text>()
      for step in part.steps {
        if step.counts[size] != 0 { inside.push("{step.stitch.name} x{step.counts[size]}") }
      }

      if part.until is some(until) {
        phrases.push("[{inside.join(", ")}] to last {until[size]}")
        continue
      }

      times: Int = if part.times is some(each_size) { each_size[size] } else { 1 }
      if times == 1 { phrases.extend(inside) }
      if times > 1 and inside.size > 0 { phrases.push("[{inside.join(", ")}] x{times}") }
    }

    page.push("{phrases.join(", ")}. {count_in(placed.row.stated, size)} {placed.row.note}")

    // A repeat is printed under the last of its rows that this size works.
    around = design.repeats.first_where(it => it.start <= index < it.end) else continue
    if design.rows[index + 1..around.end].any(it => it.row.is_worked[size]) { continue }
    if around.repeat.more[size] == 0 and around.repeat.stated is none { continue }
    length = design.rows[around.start..around.end].count(it => it.row.is_worked[size])
    page.push("Last {length} x{around.repeat.more[size]}. {count_in(around.repeat.stated, size)}")
  }

  page
}

fn count_in(stated: List<Count>?, size: Size) -> Text {
  if stated is some(counts) { "{counts[size]} sts" } else { "" }
}

// This goes by the printed page, and not by how the code compares instructions.
test "a decision stands for as long as its size's printed rows never change" (slips: List<Slip>) {
  start = each(approved_hat(), returned_hat())
  var pattern = copy start, is_untouched = [true, true, true]
  for slip in slips {
    pattern = pattern.corrected(slipped(pattern.design, slip), Moment.epoch())
    for size in 0..3 {
      if printed(pattern.design, size) != printed(start.design, size) { is_untouched[size] = false }
      expected: Standing = if is_untouched[size] { start.standing(size) } else { :outdated }
      expect pattern.standing(size) == expected
    }
  }
}

// After a few slips, no decision is left for the test above to watch.
test "a size's instructions change just when its printed rows do" (slips: List<Slip>) {
  var design = design_of(hat_rows)
  for slip in slips {
    next = slipped(design, slip)
    for size in 0..3 {
      expect (next.instructions(size) == design.instructions(size))
        == (printed(next, size) == printed(design, size))
    }

    design = next
  }
}

// The first row leaves billions of stitches, and the second multiplies those by 389,962.
test "the check of approved sizes comes to an answer on the largest counts" {
  increases = List.filled(max_steps - 1, "m1 9999 times").join(", ")
  first: Text = "k16 (20, 24), [{increases}] 9999 times"
  approved = hat(first).with_approvals([0, 1, 2], "eve", Moment.epoch())
  expect rules.approved_sizes_add_up(approved)

  var corrected = approved.corrected(design_of("{first}\n[k1, {increases}] to end"), Moment.epoch())
  expect rules.approved_sizes_add_up(corrected)
  left = 16 + 39 * 9_999 * 9_999
  expect corrected.design.instructions_at(0).knit().fault == :too_many(left * 389_962)
  corrected.reviews[0] = forged(decision_on(corrected, 0, :approved))
  expect not rules.approved_sizes_add_up(corrected)
}
