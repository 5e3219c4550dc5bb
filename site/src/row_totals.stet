// The count under a row's fields, which checks each size as its numbers are typed.
import ../../share/design { Row }
import ../../share/failures
import ../../share/instructions { Line }
import ../../share/notation
import ../../share/working { Outcome }

// How the row comes out in one size. Each is none where it can't be told.
data Check { takes: Int? = none, makes: Int? = none, outcome: Outcome? = none }

fn check(line: Line?, available: Int?) -> Check {
  worked = line else return Check {}
  outcome = available.map(count => working.work(worked, count).checked(worked.stated))
  attempt = working.attempt_if_known(worked, available)
  if attempt?.stuck_at is not none { return Check { outcome } }
  Check { takes: attempt?.takes, makes: attempt?.makes, outcome }
}

// What the row leaves in each size, where that can be told.
pub fn left_by(row: Row?, available: [Int?]) -> List<Int?> {
  List.filled_by(available.size, i => check(row?.line_at(i), available[i]).makes)
}

// `row` is none while one of its fields doesn't fit.
pub view Totals(row: Row?, available: List<Int?>, later_failures: List<Int?>) {
  live checks = List.filled_by(available.size, i => check(row?.line_at(i), available[i]))

  <div class="totals">
    <div class="line on-needle">
      <span class="lead">"On the needle"</span>
      for i, count in available key i {
        <span class="slot">
          if count is some(known) { "{known}" } else { "?" }
        </span>
      }
    </div>
    <div class="line uses">
      <span class="lead">"This row uses"</span>
      for i, it in @checks key i {
        <span class="slot">
          match (it.outcome, available[i]) {
            (some(:failed(fault)), some(count)) if fault is :stuck(_, _) | :miscounted(_) => <Wrong
              count={it.takes}
              why={failures.in_brief(fault, count)}
            />
            (some(_), some(count)) => if later_failures[i] is some(time) {
              <Wrong count={count} why="fails the {notation.ordinal(time)} time"/>
            } else {
              <strong class="success">"{count} ✓"</strong>
            }
            else => <Figure count={it.takes}/>
          }
        </span>
      }
    </div>
    <div class="line leaves">
      <span class="lead">"And leaves"</span>
      for i, it in @checks key i {
        <span class="slot">
          match (it.outcome, available[i]) {
            (some(:failed(:misstated(makes, stated))), _) => <Wrong
              count={makes}
              why="not {stated}"
            />
            (some(:failed(fault)), some(count)) if it.takes == count => <Wrong
              count={it.makes}
              why={failures.in_brief(fault, count)}
            />
            else => <Figure count={it.makes}/>
          }
        </span>
      }
    </div>
  </div>
}

view Figure(count: Int?) {
  if count is some(known) { "{known}" } else { "–" }
}

view Wrong(count: Int?, why: Str) {
  <strong class="danger"><Figure count={count}/>" "<small>{why}</small></strong>
}
