// A pattern in all of its sizes.
import icons { Icon }
import widgets/tabs
import ../../share/design { Design }
import ../../share/failures { Place }
import ../../share/tally { Tally }
import ../../src/sheets { Sheet }
import ./builder_dialog { BuilderDialog, Building }
import ./count_table { CountTable }
import ./history_panel { HistoryPanel }
import ./layout { Lobby, Refusal, Shell }
import ./pattern_header { PatternHeader }
import ./review_panel { ReturnNotes }
import ./size_tiles { SizeTiles }
import ./typed_rows { TypedRowsForm }
import ./waiting_sizes { ReviewButtons }
import ./warning { all_sizes_watch }

table Tab | label: Str {
  rows    | "Rows and counts"
  history | "History and comments"
}

view PatternScreen(id: Text, edit tab: Tab = :rows) at "/patterns/{id}" in Shell {
  live lookup = await Server.sheets.look_up(id)
  live watch = all_sizes_watch(@lookup)

  match @lookup {
    :found(sheet) => <AllSizes sheet={sheet} tab={edit @tab} watch={@watch}/>
    :refused(reason) => <Lobby><Refusal reason={reason}/></Lobby>
  }
}

view AllSizes(sheet: Sheet, edit tab: Tab, watch: all_sizes_watch) {
  live tallies = tally.for_each_size(sheet.design)
  var building: Building? = none

  <title>{sheet.details.title}</title>
  <PatternHeader sheet={sheet}>
    if sheet.may_decide { <ReviewButtons sheet={sheet} watch={watch}/> }
  </PatternHeader>
  <SizeTiles sheet={sheet} tallies={@tallies}/>
  <tabs.Tabs
    id="pattern"
    aria-label="Pattern"
    items={Tab.all}
    selected={@tab}
    on.select={@tab = value}
  >
    view label(choice) { "{choice.label}" }
  </tabs.Tabs>

  // Both stay drawn, so that each keeps what has been typed in it.
  <tabs.Panel id="pattern">
    <div class="stack" hidden={@tab is not :rows}>
      <RowsPanel sheet={sheet} tallies={@tallies} on.build={@building = value}/>
    </div>
    <div class="stack" hidden={@tab is not :history}><HistoryPanel id={sheet.id}/></div>
  </tabs.Panel>

  // Back can change the tab while this is open, and a hidden dialog would block the page.
  if @building is some(building) {
    <BuilderDialog sheet={sheet} building={building} on.close={@building = none}/>
  }
}

view RowsPanel(sheet: Sheet, tallies: List<Tally>, on.build: Building) {
  <ReturnNotes sheet={sheet}/>
  <Failures sheet={sheet} tallies={tallies} on.build={on.build(value)}/>
  <CountTable sheet={sheet} tallies={tallies} on.build={on.build(value)}/>
  if sheet.may_change {
    <div class="row">
      <button on.click={on.build(:new_row(none))}><Icon name={icons.plus}/>"Build a row"</button>
      if sheet.design.rows.last() is some(last) {
        <button on.click={on.build(:new_repeat(last.id))}>
          <Icon name={icons.repeat}/>"Repeat rows"
        </button>
      }
    </div>
    <TypedRowsForm sheet={sheet}/>
  }
}

// Points to the first row that fails in each size.
view Failures(sheet: Sheet, tallies: List<Tally>, on.build: Building) {
  if tallies.any(it => it.failure is not none) {
    <ul class="alert danger failures" aria-label="Rows that fail">
      for tally in tallies key tally.size.id {
        failure = tally.failure else continue
        <li>
          <Icon name={icons.triangle_alert}/>
          <span><strong>"Size {tally.size.name}. "</strong>{failure.sentence()}</span>
          match failure.place {
            :row(number, _) => <a href="#row-{number}">"Go to row {number}"</a>
            :repeat(placed) => <a href="#repeat-{placed.end}">"Go to the repeat"</a>
          }
          if sheet.may_change and form_for(failure.place, sheet.design) is some(building) {
            <button
              class="small"
              aria-label="Correct size {tally.size.name}"
              on.click={on.build(building)}
            >
              "Correct it"
            </button>
          }
        </li>
      }
    </ul>
  }
}

fn form_for(place: Place, design: Design) -> Building? {
  match place {
    :row(number, _) => :saved_row(try design.rows.get(number - 1)?.id)
    :repeat(placed) => :saved_repeat(placed.id)
  }
}
