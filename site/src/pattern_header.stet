// The top of each of a pattern's screens.
import calls
import icons { Icon }
import router
import widgets/dialog
import widgets/menus
import widgets/toasts
import ../../src/sheets { Sheet }
import ./pattern_forms { DetailsDialog, SizesDialog }
import ../../src/patterns

// `children` are the screen's own buttons.
pub view PatternHeader(sheet: Sheet, children: view()) {
  <header class="pattern-header">
    <hgroup>
      <h1>{sheet.details.title}</h1>
      <p>
        <span class="badge {sheet.stage.tone}">{sheet.stage.label}</span>
        <span>
          "By {sheet.designer}"
          if not sheet.details.issue.is_blank() { " · {sheet.details.issue}" }
        </span>
      </p>
    </hgroup>
    if sheet.may_change { <DesignerButtons sheet={sheet}/> }
    children()
  </header>
  if not sheet.details.description.is_blank() {
    <p class="description">{sheet.details.description}</p>
  }
}

type OpenDialog = details | sizes

view DesignerButtons(sheet: Sheet) {
  var open: OpenDialog? = none
  live decision = calls.deciding_on(sheet.edited_at)

  fn send() {
    await Server.patterns.set_sent(sheet.id, true)
    toasts.show("Sent to the editors. You can still make corrections.", kind: :success)
  }

  fn delete() {
    question: Text = "Delete {sheet.details.title}?"
    if await dialog.confirm(
      question,
      "This can't be undone.",
      accept: "Delete",
      is_destructive: true,
    ) {
      await Server.patterns.delete(sheet.id, @decision.seen)
      router.push("/")
    }
  }

  <div class="row">
    <button on.click={@open = :sizes}><Icon name={icons.ruler}/>"Sizes and cast-on"</button>
    if sheet.stage is :draft {
      <button class="primary" on.click={await send()}>
        <Icon name={icons.send}/>"Send to the editors"
      </button>
    }
    <menus.Menu class="icon" aria-label="More">
      view label() { <Icon name={icons.ellipsis}/> }
      <menus.MenuItem on.click={@open = :details}>"Edit details"</menus.MenuItem>
      if sheet.stage is :draft {
        <menus.MenuItem on.click={await delete()}>"Delete pattern"</menus.MenuItem>
      } else {
        <menus.MenuItem on.click={await Server.patterns.set_sent(sheet.id, false)}>
          "Take back as a draft"
        </menus.MenuItem>
      }
    </menus.Menu>
  </div>
  if @open is some(:details) { <DetailsDialog sheet={sheet} on.close={@open = none}/> }
  if @open is some(:sizes) { <SizesDialog sheet={sheet} on.close={@open = none}/> }
}
