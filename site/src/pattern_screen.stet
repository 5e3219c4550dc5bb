// A pattern in all of its sizes.
import ../../src/sheets
import ./layout { Shell }
import ./pattern_header { PatternHeader }

view PatternScreen(id: Text) at "/patterns/{id}" in Shell {
  live sheet = await Server.sheets.one(id)

  <title>{@sheet.details.title}</title>
  <PatternHeader sheet={@sheet}/>
}
