// One size, written out with only its own numbers. This is where an editor decides on it.
import icons { Icon }
import ../../share/standings { review_of }
import ../../share/tally { Tally }
import ../../src/sheets { Sheet }
import ./changes { ChangesSince }
import ./layout { Lobby, Refusal, Shell }
import ./pattern_header { PatternHeader }
import ./review_panel { DecisionForm, ReviewNote }
import ./shape { ShapeCard }
import ./size_table { SizeTable }
import ./size_tiles { SizeTiles }
import ./warning { size_watch }

view SizeScreen(id: Text, size_id: Int) at "/patterns/{id}/sizes/{size_id}" in Shell {
  live lookup = await Server.sheets.look_up(id)
  live watch = size_watch(id, @lookup, size_id)

  match @lookup {
    :found(sheet) => <OpenPattern sheet={sheet} size_id={size_id} watch={@watch}/>
    :refused(reason) => <Lobby><Refusal reason={reason}/></Lobby>
  }
}

view OpenPattern(sheet: Sheet, size_id: Int, watch: size_watch) {
  live tallies = tally.for_each_size(sheet.design)

  <title>{sheet.details.title}</title>
  <PatternHeader sheet={sheet}/>
  <SizeTiles sheet={sheet} tallies={@tallies} current={size_id}/>
  if sheet.design.position_of(size_id) is some(position) {
    <OneSize sheet={sheet} position={position} tallies={@tallies} watch={watch}/>
  } else {
    <p class="empty">"This pattern no longer has that size."</p>
  }
}

view OneSize(sheet: Sheet, position: Size, tallies: List<Tally>, watch: size_watch) {
  live size = sheet.sizes[position]
  live problem = problem_with(tallies[position])

  <title>"{sheet.details.title}, size {@size.name}"</title>
  <div class="size-columns">
    <div class="stack">
      <h2>"Size {@size.name}"</h2>
      if review_of(sheet.reviews, @size.id) is some(review) {
        <ReviewNote review={review} size_name={@size.name}/>
        if review.outdated is some(before) {
          <ChangesSince before={before} design={sheet.design} position={position}/>
        }
      }
      if @problem is some(sentence) {
        <p class="alert danger problem"><Icon name={icons.triangle_alert}/>{sentence}</p>
      }
      <SizeTable design={sheet.design} position={position} tally={tallies[position]}/>
    </div>
    <aside class="stack">
      if sheet.may_decide {
        <DecisionForm sheet={sheet} size={@size} watch={watch} problem={@problem}/>
      }
      <ShapeCard tally={tallies[position]} all_sizes={tallies}/>
    </aside>
  </div>
}

fn problem_with(tally: Tally) -> Text? {
  if tally.cells.all(cell => cell is :skipped) { return "This size has no rows yet." }
  tally.failure?.sentence()
}
