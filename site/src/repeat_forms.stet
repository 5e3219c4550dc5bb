// Adding, changing and removing a repeat of rows.
import calls { Seen }
import editing { Draft }
import icons { Icon }
import widgets/dialog
import ../../share/arranging { ChosenRepeat }
import ../../share/design { Design, PlacedRepeat, RowRepeat }
import ../../share/notation
import ../../share/tally { Cell }
import ../../src/repeats
import ../../src/sheets { Sheet }
import ./changes { CancelWarning, cost_of }
import ./count_cell { CountCell }
import ./count_fields { CountFields, StatedFields }
import ./layout { DialogButtons, Field }
import ./preview { Preview }

// It starts as a repeat of the row with this id, once more.
pub view NewRepeatForm(sheet: Sheet, row_id: Text, on.close) {
  var draft = Draft<ChosenRepeat>.blank().preset((edit new) => new.set(ChosenRepeat {
    first_id: row_id,
    last_id: row_id,
    repeat: RowRepeat { more: List.filled(sheet.design.sizes.size, 1) },
  }))

  fn add(chosen: ChosenRepeat) {
    // allow(unchecked-edit): the form starts again if the sizes change.
    await Server.repeats.add(sheet.id, Seen.of(sheet.design.size_ids()), chosen)
  }

  <form
    edits={edit @draft}
    key={row_id}
    on.submit={
      await add(form)
      form.reset()
      on.close()
    }
  >
    <h2>"New repeat of rows"</h2>
    <RepeatFields chosen={edit @draft} sheet={sheet} repeat_id=""/>
    <DialogButtons save="Add the repeat" on.cancel={on.close()}/>
  </form>
}

pub view SavedRepeatForm(sheet: Sheet, placed: PlacedRepeat, on.close) {
  var draft = Draft.of(ChosenRepeat(sheet.design, placed))

  <form
    edits={edit @draft}
    key={placed.id}
    on.submit={
      // allow(unchecked-edit): the form starts again if the sizes change.
      await Server.repeats.change(sheet.id, Seen.of(sheet.design.size_ids()), placed.id, form)
      on.close()
    }
  >
    <h2>"Repeat of {notation.repeated_rows(placed)}"</h2>
    <RepeatFields chosen={edit @draft} sheet={sheet} repeat_id={placed.id}/>
    <DialogButtons save="Save the repeat" on.cancel={on.close()}/>
  </form>
}

// How the repeat ends in one size.
data Ending { cell: Cell, rows_in_all: Int }

fn endings_of(design: Design?, repeat_id: Str) -> List<Ending> {
  changed = design else return []
  index = changed.repeats.find_where(placed => placed.id == repeat_id) else return []
  tally.for_each_size(changed)
    .map(it => Ending { cell: it.repeat_cells[index], rows_in_all: it.rows_in_all })
}

view RepeatFields(edit chosen: Draft<ChosenRepeat>, sheet: Sheet, repeat_id: Text) {
  live sizes = sheet.design.sizes
  live preview = Preview(@chosen.value(), it => arranging.with_chosen(sheet.design, repeat_id, it))
  live endings = endings_of(@preview.design, repeat_id)

  <div class="repeated-rows">
    <RowChoice label="From" row_id={edit @chosen.first_id} design={sheet.design}/>
    <RowChoice label="To" row_id={edit @chosen.last_id} design={sheet.design}/>
  </div>
  <div class="builder">
    <div class="line heading">
      <span class="lead"></span>
      for size in @sizes { <span class="slot">{size.name}</span> }
    </div>
    <div class="line">
      <strong class="lead">"More times"</strong>
      <CountFields counts={edit @chosen.repeat.more} name="more times" sizes={@sizes}/>
    </div>
    <div class="totals">
      <div class="line in-all">
        <span class="lead">"Rows in all"</span>
        for i, ending in @endings key i { <span class="slot">"{ending.rows_in_all}"</span> }
      </div>
      <div class="line leaves">
        <span class="lead">"The repeat leaves"</span>
        for i, ending in @endings key i {
          <span class="slot"><CountCell cell={ending.cell}/></span>
        }
      </div>
    </div>
    <StatedFields
      stated={edit @chosen.repeat.stated}
      sizes={@sizes}
      counted={List.filled_by(@sizes.size, i => if @endings.get(i)?.cell is some(:worked(_, left)) {
        some(left)
      } else {
        none
      })}
    />
  </div>
  <Field label="Note for the knitter" value={edit @chosen.repeat.note}/>
  if @preview.refusal is some(reason) { <p class="alert danger refusal" role="status">{reason}</p> }
  <CancelWarning sheet={sheet} design={@preview.design}/>
}

view RowChoice(label: Str, edit row_id: Draft<Text>, design: Design) {
  <div>
    <label>
      {label}
      <select value={edit @row_id}>
        for index, placed in design.rows {
          <option value={placed.id}>
            "Row {index + 1}: {notation.row_text(placed.row).first_bytes(60)}"
          </option>
        }
      </select>
    </label>
  </div>
}

pub view RepeatButtons(sheet: Sheet, placed: PlacedRepeat, on.open) {
  live decision = calls.deciding_on(ChosenRepeat(sheet.design, placed))
  live name: Text = "the repeat of {notation.repeated_rows(placed)}"

  fn remove() {
    cost = cost_of(sheet, arranging.without_repeat(sheet.design, placed.id))
    if await dialog.confirm(
      "Remove {@name}?",
      "Its rows stay. {cost}",
      accept: "Remove",
      is_destructive: true,
    ) {
      await Server.repeats.delete(sheet.id, placed.id, @decision.seen)
    }
  }

  <div class="row-buttons">
    <button class="ghost icon small" aria-label="Edit {@name}" on.click={on.open()}>
      <Icon name={icons.pencil}/>
    </button>
    <button class="ghost icon small" aria-label="Remove {@name}" on.click={await remove()}>
      <Icon name={icons.x}/>
    </button>
  </div>
}
