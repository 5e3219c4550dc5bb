// Adds rows that are typed or pasted in knitting notation.
import calls
import ../../share/design { sizes_have_changed }
import ../../share/notation
import ../../share/reading
import ../../share/stitches { Stitch }
import ../../src/rows
import ../../src/sheets { Sheet }

pub view TypedRowsForm(sheet: Sheet) {
  // The text stays when another tab changes the sizes, and its numbers may then be for the old
  // ones.
  live sizes = calls.deciding_on(sheet.design.size_ids())

  fn add(text: Str) {
    new_rows = reading.read_rows(text, sheet.design.sizes.size) catch problem {
      fail calls.invalid(problem.reason, field: "text")
    }

    if new_rows.is_empty() { fail calls.invalid("Type at least one row.", field: "text") }
    await Server.rows.add(sheet.id, @sizes.seen, none, new_rows) catch error {
      if error.code == "changed_elsewhere" { fail calls.invalid(sizes_have_changed) }
      fail error
    }
  }

  <form
    class="card typed-rows"
    on.submit={
      await add(form)
      form.reset()
    }
  >
    <div>
      <label>
        "Or type or paste rows"
        <textarea
          name="text"
          class="notation"
          spellcheck="false"
          autocapitalize="off"
          placeholder={example(sheet.design.sizes.size)}
        ></textarea>
      </label>
    </div>
    if sheet.sizes.any(size => size.status is :approved) {
      <p class="muted">
        "Typed rows are worked in every size, so adding one cancels every approval."
      </p>
    }
    <div class="row typed-footer">
      <NotationHelp size_count={sheet.design.sizes.size}/>
      <button class="end">"Add these rows"</button>
    </div>
  </form>
}

fn example(size_count: Size) -> Text {
  "[k2, p2] {graded(8, size_count)} times\nk1, ssk, k{graded(26, size_count, step: 4)}, k2tog, k1"
}

// Makes up a number for each size.
fn graded(first: Int, size_count: Size, step: Int = 1) -> Text {
  notation.numbers(List.filled_by(size_count, position => first + step * position))
}

view NotationHelp(size_count: Size) {
  <details class="notation-help">
    <summary>"How to write a row"</summary>
    <p>"Put each row on a line of its own, with commas between its instructions."</p>
    <dl>
      <dt>"k{graded(30, size_count, step: 4)}"</dt>
      <dd>"a number for each size, or one number for them all"</dd>
      <dt>"k2tog 3 times"</dt>
      <dd>"an increase or a decrease, several times running"</dd>
      <dt>"[k2, p2] 8 times"</dt>
      <dd>"a repeat"</dd>
      <dt>"k to end"</dt>
      <dd>"a stitch or a repeat, worked until none are left. It has to go in evenly"</dd>
      <dt>"[k2, p2] to last 3 sts"</dt>
      <dd>"the same, until just that many are left. “To last st” leaves one"</dd>
      <dt>"*p2, k2; rep from * to end"</dt>
      <dd>"another way to write [p2, k2] to end"</dd>
      <dt>"Knit, or Purl"</dt>
      <dd>"alone in a row, that stitch to the end"</dd>
      <dt>"k2tog to end. {graded(16, size_count, step: 2)} sts"</dt>
      <dd>
        "a stated count, after a full stop and before any note. A size with another count fails"
      </dd>
      <dt>"k32. Note: Change color."</dt>
      <dd>"a note for the knitter"</dd>
      for stitch in Stitch.all {
        <dt>{stitch.name}</dt>
        <dd>"{stitch.meaning}: uses {stitch.takes} and leaves {stitch.makes}"</dd>
      }
    </dl>
  </details>
}
