// The top of each of a pattern's screens.
import icons { Icon }
import widgets/menus
import ../../src/sheets { Sheet }
import ./pattern_forms { DetailsDialog, SizesDialog }

pub view PatternHeader(sheet: Sheet) {
  <header class="pattern-header">
    <hgroup>
      <h1>{sheet.details.title}</h1>
      <p>
        "By {sheet.designer}"
        if not sheet.details.issue.is_blank() { " · {sheet.details.issue}" }
      </p>
    </hgroup>
    if sheet.may_change { <DesignerButtons sheet={sheet}/> }
  </header>
  if not sheet.details.description.is_blank() {
    <p class="description">{sheet.details.description}</p>
  }
}

type OpenDialog = details | sizes

view DesignerButtons(sheet: Sheet) {
  var open: OpenDialog? = none

  <div class="row">
    <button on.click={@open = :sizes}><Icon name={icons.ruler}/>"Sizes and cast-on"</button>
    <menus.Menu class="icon" aria-label="More">
      view label() { <Icon name={icons.ellipsis}/> }
      <menus.MenuItem on.click={@open = :details}>"Edit details"</menus.MenuItem>
    </menus.Menu>
  </div>
  if @open is some(:details) { <DetailsDialog sheet={sheet} on.close={@open = none}/> }
  if @open is some(:sizes) { <SizesDialog sheet={sheet} on.close={@open = none}/> }
}
