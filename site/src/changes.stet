// What a correction changes: shown to the designer before it's saved, and to the editor afterward.
import diff
import extra/diff_view
import extra/prose_diff { Paragraph }
import ../../share/design { Design }
import ../../share/instructions { Instructions }
import ../../share/notation
import ../../src/sheets { Sheet }

// The approved sizes whose instructions would be different, or gone, in `design`.
fn approvals_at_stake(sheet: Sheet, design: Design) -> List<Text> {
  sheet.sizes
    .filter(size => size.status is :approved)
    .filter(size => design.instructions(size.id) != sheet.design.instructions(size.id))
    .map(size => size.name)
}

// Gives "" if no approval would be canceled.
pub fn cost_of(sheet: Sheet, design: Design) -> Text {
  names = approvals_at_stake(sheet, design)
  if names.is_empty() { "" } else { "This cancels the approval of {notation.sizes(names)}." }
}

// `design` is what a form would save, or none while one of its fields doesn't fit.
pub view CancelWarning(sheet: Sheet, design: Design?) {
  live cost: Text = if design is some(changed) { cost_of(sheet, changed) } else { "" }

  if not @cost.is_empty() {
    <p class="alert warning at-stake" role="status">{@cost}</p>
  }
}

pub view ChangesSince(before: Instructions, after: Instructions) {
  <div class="card stack changes">
    <h3>"What has changed since"</h3>
    if before == after {
      <p class="muted">"The instructions were changed, and then changed back."</p>
    } else {
      <diff_view.Prose class="notation" before={paragraphs(before)} after={paragraphs(after)}/>
    }
  </div>
}

// The rows have no numbers here, or adding one would mark all those below it as changed.
fn paragraphs(instructions: Instructions) -> List<Paragraph> {
  var text = "Size {instructions.size_name}: cast on {instructions.cast_on}"
  for line in instructions.lines {
    text.add("\n{notation.line_text(line)}")
    if not line.note.is_empty() { text.add(". Note: {line.note}") }
  }

  prose_diff.from_text(text)
}

// Shows the whole of a text as it was and as it is now, and marks the words that differ.
pub view Change(heading: Str, was: Str, now: Str) {
  <div class="text-change">
    runs = diff.words(was, now)
    <strong>{heading}</strong>
    <dl>
      <Version label="Was" runs={runs.filter(run => run.kind is not :added)}/>
      <Version label="Now" runs={runs.filter(run => run.kind is not :removed)}/>
    </dl>
  </div>
}

view Version(label: Str, runs: [diff.Segment]) {
  <dt>{label}</dt>
  <dd>
    if runs.is_empty() { <em class="muted">"nothing"</em> }
    for i, run in runs key i {
      match run.kind {
        :removed => <del>{run.text}</del>
        :added => <ins>{run.text}</ins>
        else => "{run.text}"
      }
    }
  </dd>
}
