// What a correction changes: shown to the designer before it's saved, and to the editor afterward.
import diff
import ../../share/design { Design }
import ../../share/instructions { Instructions }
import ../../share/notation { line_with_note }
import ../../share/row_changes { RepeatChange, RowChange }
import ../../src/sheets { Sheet }

// The approved sizes whose instructions would be different, or gone, in `design`.
fn approvals_at_stake(sheet: Sheet, design: Design) -> List<Text> {
  sheet.sizes
    .filter(size => size.status is :approved)
    .filter(size => design.instructions(size.id) != sheet.design.instructions(size.id))
    .map(size => size.name)
}

// Gives "" if no approval would be canceled.
pub fn cost_of(sheet: Sheet, design: Design) -> Text {
  names = approvals_at_stake(sheet, design)
  if names.is_empty() { "" } else { "This cancels the approval of {notation.sizes(names)}." }
}

// `design` is what a form would save, or none while one of its fields doesn't fit.
pub view CancelWarning(sheet: Sheet, design: Design?) {
  live cost: Text = if design is some(changed) { cost_of(sheet, changed) } else { "" }

  if not @cost.is_empty() {
    <p class="alert warning at-stake" role="status">{@cost}</p>
  }
}

// `before` is what an editor decided on, for the size that's now at `position`.
pub view ChangesSince(before: Instructions, design: Design, position: Size) {
  live size = design.sizes[position]
  live changes = row_changes.since(before, design, position)

  <div class="card stack changes">
    <h3>"What has changed since"</h3>
    if before == design.instructions_at(position) {
      <p class="muted">"The instructions were changed, and then changed back."</p>
    }
    if before.size_name != @size.name {
      <Change heading="The size was renamed" was={before.size_name} now={@size.name}/>
    }
    if before.cast_on != @size.cast_on {
      <Change heading="The cast-on was changed" was="{before.cast_on}" now="{@size.cast_on}"/>
    }
    for i, change in @changes.rows key i { <ChangedRow change={change}/> }
    for i, change in @changes.repeats key i { <ChangedRepeat change={change}/> }
  </div>
}

view ChangedRow(change: RowChange) {
  match change {
    :changed(number, was, now) => <Change
      heading="Row {number} was changed"
      was={line_with_note(was)}
      now={line_with_note(now)}
    />
    :added(number, line) => <div class="text-change">
      <strong>"Row {number} was added"</strong>
      <p><ins>{line_with_note(line)}</ins></p>
    </div>
    :removed(after, line) => <div class="text-change">
      place: Text = if after is some(number) { "row {number}" } else { "the cast-on" }
      <strong>"A row was removed after {place}"</strong>
      <p><del>{line_with_note(line)}</del></p>
    </div>
  }
}

view ChangedRepeat(change: RepeatChange) {
  match change {
    :changed(rows, was, now) => <Change
      heading="The repeat of {rows} was changed"
      was={was}
      now={now}
    />
    :added(rows, text) => <div class="text-change">
      <strong>"A repeat of {rows} was added"</strong>
      <p><ins>{text}</ins></p>
    </div>
    :removed(rows, text) => <div class="text-change">
      which: Text = if rows is some(named) { "The repeat of {named}" } else { "A repeat" }
      <strong>"{which} was removed"</strong>
      <p><del>{text}</del></p>
    </div>
  }
}

// Shows the whole of a text as it was and as it is now, and marks the words that differ.
pub view Change(heading: Str, was: Str, now: Str) {
  <div class="text-change">
    runs = diff.words(was, now)
    <strong>{heading}</strong>
    <dl>
      <Version label="Was" runs={runs.filter(run => run.kind is not :added)}/>
      <Version label="Now" runs={runs.filter(run => run.kind is not :removed)}/>
    </dl>
  </div>
}

view Version(label: Str, runs: [diff.Segment]) {
  <dt>{label}</dt>
  <dd>
    if runs.is_empty() { <em class="muted">"nothing"</em> }
    for i, run in runs key i {
      match run.kind {
        :removed => <del>{run.text}</del>
        :added => <ins>{run.text}</ins>
        else => "{run.text}"
      }
    }
  </dd>
}
