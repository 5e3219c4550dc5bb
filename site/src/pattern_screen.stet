// A pattern in all of its sizes.
import icons { Icon }
import ../../share/tally { Tally }
import ../../src/sheets { Sheet }
import ./count_table { CountTable }
import ./layout { Shell }
import ./pattern_header { PatternHeader }
import ./typed_rows { TypedRowsForm }

view PatternScreen(id: Text) at "/patterns/{id}" in Shell {
  live sheet = await Server.sheets.one(id)
  live tallies = tally.for_each_size(@sheet.design)

  <title>{@sheet.details.title}</title>
  <PatternHeader sheet={@sheet}/>
  <Failures tallies={@tallies}/>
  <CountTable design={@sheet.design} tallies={@tallies} has_actions={false}>
    view actions(_) {}
  </CountTable>
  if @sheet.may_change { <TypedRowsForm sheet={@sheet}/> }
}

// Points to the first row that fails in each size.
view Failures(tallies: List<Tally>) {
  if tallies.any(it => it.failure() is not none) {
    <ul class="alert danger failures" aria-label="Rows that fail">
      for tally in tallies key tally.size.id {
        failure = tally.failure() else continue
        <li>
          <Icon name={icons.triangle_alert}/>
          <span><strong>"Size {tally.size.name}. "</strong>{failure.sentence()}</span>
          <a href="#row-{failure.number}">"Go to row {failure.number}"</a>
        </li>
      }
    </ul>
  }
}
