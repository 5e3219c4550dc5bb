// The forms that start a pattern, and that change its details and its sizes.
import editing { Draft }
import icons { Icon }
import router
import extra/sortable { Sortable }
import widgets/dialog
import ../../share/design { Sizes, max_sizes }
import ../../src/patterns { Details, NewPattern }
import ../../src/sheets { Sheet }
import ./changes { CancelWarning }
import ./layout { DialogButtons, Field, Shell }

view NewPatternScreen() at "/new" in Shell {
  var draft = Draft<NewPattern>.blank().preset((edit new) => {
    for index, name in ["S", "M", "L"] {
      edit size = new.sizes.add()
      size.id.set(index + 1)
      size.name.set(name)
    }
  })

  <title>"New pattern"</title>
  <hgroup>
    <h1>"New pattern"</h1>
    <p>"Only you can see it until you send it to the editors."</p>
  </hgroup>
  <form
    class="card short-form"
    edits={edit @draft}
    key={1}
    on.submit={
      id = await Server.patterns.create(form)
      router.push("/patterns/{id}")
    }
  >
    <DetailFields details={edit @draft.details}/>
    <h2>"Sizes"</h2>
    <SizeFields sizes={edit @draft.sizes}/>
    <footer><button class="primary">"Start the pattern"</button></footer>
  </form>
}

pub view DetailsDialog(sheet: Sheet, on.close) {
  var draft = Draft.of(sheet.details)

  <dialog.AlertDialog aria-label="Details" on.close={on.close()}>
    <form
      edits={edit @draft}
      key={sheet.id}
      on.submit={
        await Server.patterns.change_details(sheet.id, form)
        on.close()
      }
    >
      <hgroup><h2>"Details"</h2><p>"Changing these cancels no approval."</p></hgroup>
      <DetailFields details={edit @draft}/>
      <DialogButtons save="Save details" on.cancel={on.close()}/>
    </form>
  </dialog.AlertDialog>
}

pub view SizesDialog(sheet: Sheet, on.close) {
  var draft = Draft.of(sheet.design.sizes)

  <dialog.AlertDialog aria-label="Sizes and cast-on" on.close={on.close()}>
    <form
      edits={edit @draft}
      key={sheet.id}
      on.submit={
        await Server.patterns.change_sizes(sheet.id, form)
        on.close()
      }
    >
      <hgroup>
        <h2>"Sizes and cast-on"</h2>
        <p>
          "In each row, a new size copies the size above it. Removing a size deletes its numbers."
        </p>
      </hgroup>
      <SizeFields sizes={edit @draft}/>
      <CancelWarning
        sheet={sheet}
        design={@draft.value().map(sizes => sheet.design.with_sizes(sizes))}
      />
      <DialogButtons save="Save sizes" on.cancel={on.close()}/>
    </form>
  </dialog.AlertDialog>
}

view DetailFields(edit details: Draft<Details>) {
  <Field label="Title" value={edit @details.title} required autofocus/>
  <Field label="Issue" value={edit @details.issue} placeholder="Autumn 2027"/>
  <div>
    <label>
      "Description"
      <textarea value={edit @details.description} placeholder="Yarn, needles and gauge"></textarea>
    </label>
  </div>
}

view SizeFields(edit sizes: Draft<Sizes>) {
  live ids = @sizes.map(size => size.id.value() else 0)

  <div class="size-fields">
    <div class="captions" aria-hidden="true">
      <span>"Name"</span><span>"Stitches to cast on"</span>
    </div>
    <Sortable
      items={@ids}
      id={id => id}
      name={id => "size {(@ids.find(id) else 0) + 1}"}
      label="Sizes"
      by_handle_only
      on.move={
        moved = @sizes.remove(value.from.index)
        @sizes.insert(value.to.index, moved)
      }
    >
      view row(id) {
        i = @ids.find(id) else return
        <div><input aria-label="Name of size {i + 1}" value={edit @sizes[i].name} required/></div>
        <div>
          <input
            aria-label="Cast-on for size {i + 1}"
            inputmode="numeric"
            value={edit @sizes[i].cast_on}
            required
          />
        </div>
        <button
          type="button"
          class="ghost icon"
          aria-label="Remove size {i + 1}"
          disabled={@ids.size == 1}
          on.click={@sizes.retain(size => size.id.value() != id)}
        >
          <Icon name={icons.x}/>
        </button>
      }
    </Sortable>
    <button
      type="button"
      class="small"
      disabled={@ids.size >= max_sizes}
      on.click={@sizes.add().id.set(Random.below(1 << 40))}
    >
      <Icon name={icons.plus}/>
      "Add a size"
    </button>
  </div>
}
