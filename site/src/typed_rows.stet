// Adds rows that are typed or pasted in knitting notation.
import calls
import ../../share/arranging
import ../../share/design { Design, sizes_have_changed }
import ../../share/notation
import ../../share/reading { Pasted }
import ../../share/stitches { Stitch }
import ../../src/rows
import ../../src/sheets { Sheet }
import ./changes { CancelWarning }
import ./preview { Preview }

pub view TypedRowsForm(sheet: Sheet) {
  // The text stays when another tab changes the sizes, and its numbers may then be for the old
  // ones.
  live sizes = calls.deciding_on(sheet.design.size_ids())
  var typed = ""

  fn add(text: Str) {
    pasted = read_under(sheet.design, text)
    await Server.rows.paste(sheet.id, @sizes.seen, sheet.design.row_ids(), pasted) catch error {
      if error.code == "changed_elsewhere" { fail calls.invalid(sizes_have_changed) }
      fail error
    }
  }

  // allow(unchecked-edit): the box starts empty, and what's typed is only added.
  <form
    class="card typed-rows"
    on.submit={
      await add(form)
      form.reset()
      @typed = ""
    }
  >
    <div>
      <label>
        "Or type or paste rows"
        <textarea
          name="text"
          class="notation"
          spellcheck="false"
          autocapitalize="off"
          placeholder={example(sheet.design.sizes.size)}
          on.input={@typed = value}
        ></textarea>
      </label>
    </div>
    if sheet.sizes.any(size => size.status is :approved) {
      <AtStake sheet={sheet} typed={@typed}/>
    }
    <div class="row typed-footer">
      <NotationHelp size_count={sheet.design.sizes.size}/>
      <button class="end">"Add these rows"</button>
    </div>
  </form>
}

// Says which approvals the typed lines would cancel.
view AtStake(sheet: Sheet, typed: Text) {
  live preview = Preview(some(typed), text => {
    arranging.with_pasted(sheet.design, "", read_under(sheet.design, text))
  })

  <p class="muted">
    "Typed rows are worked in every size, so adding one cancels every approval. "
    "A repeat cancels those of the sizes that work it again, or whose count it states."
  </p>
  <CancelWarning sheet={sheet} design={@preview.design}/>
}

// Reads lines that are to go under this design's rows.
fn read_under(design: Design, text: Str) -> Pasted {
  if text.is_blank() { fail calls.invalid("Type at least one row.", field: "text") }
  reading.read_lines(text, design.sizes.size, design.rows.size) catch problem {
    fail calls.invalid(problem.reason, field: "text")
  }
}

fn example(size_count: Size) -> Text {
  "[k2, p2] {graded(8, size_count)} times\nk1, ssk, k{graded(26, size_count, step: 4)}, k2tog, k1"
}

// Makes up a number for each size.
fn graded(first: Int, size_count: Size, step: Int = 1) -> Text {
  notation.numbers(List.filled_by(size_count, position => first + step * position))
}

view NotationHelp(size_count: Size) {
  <details class="notation-help">
    <summary>"How to write a row"</summary>
    <p>"Put each row on a line of its own, with commas between its instructions."</p>
    <dl>
      <dt>"k{graded(30, size_count, step: 4)}"</dt>
      <dd>"a number for each size, or one number for them all"</dd>
      <dt>"k2tog 3 times"</dt>
      <dd>"an increase or a decrease, several times running"</dd>
      <dt>"[k2, p2] 8 times"</dt>
      <dd>"a repeat"</dd>
      <dt>"k to end"</dt>
      <dd>"a stitch or a repeat, worked until none are left. It has to go in evenly"</dd>
      <dt>"[k2, p2] to last 3 sts"</dt>
      <dd>"the same, until just that many are left. “To last st” leaves one"</dd>
      <dt>"[k1, p1] to end"</dt>
      <dd>
        "a rib, which needs its brackets. After another instruction, a plain stitch with a number "
        "can't come just before “to”, so “k1, p1 to end” is refused"
      </dd>
      <dt>"yo, k2tog to end"</dt>
      <dd>"repeats only the k2tog. To repeat both, write [yo, k2tog] to end"</dd>
      <dt>"*p2, k2; rep from * to end"</dt>
      <dd>"another way to write [p2, k2] to end"</dd>
      <dt>"Knit, or Purl"</dt>
      <dd>"alone in a row, that stitch to the end"</dd>
      <dt>"Repeat rows 1-6 {graded(14, size_count, step: 2)} more times"</dt>
      <dd>
        "a repeat of rows, on a line of its own just under the last of them. It has to say “more”"
      </dd>
      <dt>"Rep last 2 rows once more"</dt>
      <dd>"the same. Repeats can't overlap, and a size can work up to 2,000 rows in all"</dd>
      <dt>"k2tog to end. {graded(16, size_count, step: 2)} sts"</dt>
      <dd>
        "a stated count, after a full stop and before any note. A size with another count fails. "
        "A row's is checked the first time that it's worked, and a repeat's after the last"
      </dd>
      <dt>"k32. Note: Change color."</dt>
      <dd>"a note for the knitter"</dd>
      for stitch in Stitch.all {
        <dt>{stitch.name}</dt>
        <dd>"{stitch.meaning}: uses {stitch.takes} and leaves {stitch.makes}"</dd>
      }
    </dl>
  </details>
}
