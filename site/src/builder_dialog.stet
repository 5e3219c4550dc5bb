// The dialog in which a designer builds a row or a repeat of rows.
import widgets/dialog
import ../../src/sheets { Sheet }
import ./repeat_forms { NewRepeatForm, SavedRepeatForm }
import ./row_forms { NewRowForm, SavedRowForm }

// What's being built. A new row goes above the one with this id, or else at the end.
pub type Building = new_row(Text?) | saved_row(Text) | new_repeat(row_id: Text) | saved_repeat(Text)

// The form starts again if the sizes change, since its columns would be the wrong ones.
pub view BuilderDialog(sheet: Sheet, building: Building, on.close) {
  live design = sheet.design

  <dialog.AlertDialog
    class="row-dialog"
    aria-label={
      if building is :new_row(_) | :saved_row(_) { "Build a row" } else { "Build a repeat" }
    }
    on.close={on.close()}
  >
    match building {
      :new_row(before) => <NewRowForm
        key={@design.size_ids()}
        sheet={sheet}
        before={before}
        on.close={on.close()}
      />
      :saved_row(id) => if @design.rows.find_where(placed => placed.id == id) is some(index) {
        <SavedRowForm
          key={@design.size_ids()}
          sheet={sheet}
          index={index}
          placed={@design.rows[index]}
          on.close={on.close()}
        />
      } else {
        <Gone notice="That row has been deleted." on.close={on.close()}/>
      }
      :new_repeat(row_id) => <NewRepeatForm
        key={@design.size_ids()}
        sheet={sheet}
        row_id={row_id}
        on.close={on.close()}
      />
      :saved_repeat(id) => if @design.repeats.first_where(it => it.id == id) is some(placed) {
        <SavedRepeatForm
          key={@design.size_ids()}
          sheet={sheet}
          placed={placed}
          on.close={on.close()}
        />
      } else {
        <Gone notice="That repeat has been removed." on.close={on.close()}/>
      }
    }
  </dialog.AlertDialog>
}

// Takes a form's place when another tab has removed what it was changing.
view Gone(notice: Str, on.close) {
  <p>{notice}</p>
  <button on.click={on.close()}>"Close"</button>
}
