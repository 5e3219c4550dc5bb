// Adding, changing, moving and deleting a row.
import calls { Seen }
import editing { Draft }
import icons { Icon }
import widgets/dialog
import widgets/menus
import ../../share/arranging { can_move }
import ../../share/design { Design, Part, PlacedRow, Row, Step }
import ../../share/notation
import ../../share/tally { Tally }
import ../../src/rows
import ../../src/sheets { Sheet }
import ./changes { CancelWarning, cost_of }
import ./layout { DialogButtons }
import ./preview { Preview }
import ./row_fields { RowFields, unused }

// Where a new row goes. Returns none if the row that it was to go above has been deleted.
fn index_above(design: Design, before: Text?) -> Size? {
  if before is none { design.rows.size } else { design.rows.find_where(it => it.id == before) }
}

// Which later time the row at `index` would fail in each size, if a form saved `design`.
fn later_failures(design: Design?, index: Size, size_count: Size) -> List<Int?> {
  List.filled_by(size_count, position => {
    changed = try design
    if changed.repeat_around(index) is none { return none }
    Tally(changed, position).later_failure_of(index + 1)
  })
}

// A new row starts by knitting every stitch, which adds up.
fn plain_row(available: [Int?]) -> Row {
  part = Part { id: 0, steps: [Step { stitch: :k, counts: unused(none, available) }] }
  Row { parts: [part], is_worked: List.filled(available.size, true) }
}

pub view NewRowForm(sheet: Sheet, before: Text?, on.close) {
  // If another tab deletes the row below this one, this takes its place.
  var opened_at = index_above(sheet.design, before) else sheet.design.rows.size
  live index = index_above(sheet.design, before) else min(@opened_at, sheet.design.rows.size)
  live available = tally.available_at(sheet.design, @index)
  var draft = Draft<Row>.blank().preset((edit new) => new.set(plain_row(@available)))
  live preview = Preview(@draft.value(), row => {
    arranging.with_rows(sheet.design, @index, [PlacedRow { id: "", row }])
  })

  fn add(row: Row) {
    below = sheet.design.rows.get(@index)?.id

    // allow(unchecked-edit): the form starts again if the sizes change.
    await Server.rows.add(sheet.id, Seen.of(sheet.design.size_ids()), below, [row])
  }

  <form
    edits={edit @draft}
    key={before}
    on.submit={
      await add(form)
      form.reset()
      on.close()
    }
  >
    <h2>"New row {@index + 1}"</h2>
    if sheet.design.repeat_around(@index) is some(around) and around.start < @index {
      <p class="muted">"It joins the repeat of {notation.repeated_rows(around)}."</p>
    }
    <RowFields
      row={edit @draft}
      sizes={sheet.design.sizes}
      available={@available}
      later_failures={later_failures(@preview.design, @index, sheet.sizes.size)}
    />
    <CancelWarning sheet={sheet} design={@preview.design}/>
    <DialogButtons save="Add the row" on.cancel={on.close()}/>
  </form>
}

pub view SavedRowForm(sheet: Sheet, index: Size, placed: PlacedRow, on.close) {
  var draft = Draft.of(placed.row)
  live preview =
    Preview(@draft.value(), row => arranging.with_row_changed(sheet.design, index, row))

  <form
    edits={edit @draft}
    key={placed.id}
    on.submit={
      // allow(unchecked-edit): the form starts again if the sizes change.
      await Server.rows.change(sheet.id, Seen.of(sheet.design.size_ids()), placed.id, form)
      on.close()
    }
  >
    <h2>"Row {index + 1}"</h2>
    <RowFields
      row={edit @draft}
      sizes={sheet.design.sizes}
      available={tally.available_at(sheet.design, index)}
      later_failures={later_failures(@preview.design, index, sheet.sizes.size)}
    />
    <CancelWarning sheet={sheet} design={@preview.design}/>
    <DialogButtons save="Save the row" on.cancel={on.close()}/>
  </form>
}

pub view RowButtons(sheet: Sheet, index: Size, placed: PlacedRow, on.open, on.add_above) {
  live decision = calls.deciding_on(placed)
  live number = index + 1

  fn move_above(below: Size) {
    before = copy sheet.design.rows.get(below)?.id
    cost = cost_of(sheet, arranging.with_row_moved(sheet.design, index, below))
    if cost.is_empty() or await dialog.confirm("Move row {@number}?", cost, accept: "Move") {
      await Server.rows.move(sheet.id, placed.id, before)
    }
  }

  fn delete() {
    after = arranging.without_row(sheet.design, index)
    var cost = cost_of(sheet, after)
    if after.repeats.size < sheet.design.repeats.size { cost = "Its repeat goes with it. {cost}" }
    if await dialog.confirm("Delete row {@number}?", cost, accept: "Delete", is_destructive: true) {
      await Server.rows.delete(sheet.id, @decision.seen)
    }
  }

  <div class="row-buttons">
    <button class="ghost icon small" aria-label="Edit row {@number}" on.click={on.open()}>
      <Icon name={icons.pencil}/>
    </button>
    <menus.Menu class="ghost icon small" aria-label="More for row {@number}">
      view label() { <Icon name={icons.ellipsis}/> }
      <menus.MenuItem on.click={on.add_above()}>"Add a row above"</menus.MenuItem>
      <menus.MenuItem
        disabled={not can_move(sheet.design, index, index - 1)}
        on.click={await move_above(index - 1)}
      >
        "Move up"
      </menus.MenuItem>
      <menus.MenuItem
        disabled={not can_move(sheet.design, index, index + 2)}
        on.click={await move_above(index + 2)}
      >
        "Move down"
      </menus.MenuItem>
      <menus.MenuItem on.click={await delete()}>"Delete row"</menus.MenuItem>
    </menus.Menu>
  </div>
}
