// Plays generated corrections and decisions on the real server, and on a model that follows
// NOTES.md and calls none of the server's code.
import calls { Edit, Seen }
import server/scenarios { TestClient, kill, start }
import ../share/design { Part, Row, Step }
import ../share/instructions { Count }
import ../share/status { Status, Verdict }
import ./chart
import ./helpers/designing { rows_of, sent }
import ./helpers/reviewing { deciding, pressing, statuses_of }
import ./helpers/users { editor, joined }
import ./main { play }
import ./patterns
import ./rows

type Third = Int where 0 <= it <= 2

// What one size does in one row. None of these changes its count.
type Work = skip | knit | purl | knit_too_few

type Correction =
  | add(above: Third, works: (Work, Work, Work))
  | rework(row: Third, size: Third, work: Work)
  | move_to_end(row: Third)
  | delete(row: Third)
  | add_and_delete

// Eve opens a screen, and Ann may make a correction before Eve presses the button.
type Action =
  | correct(Correction)
  | decide(size: Third, verdict: Verdict, meanwhile: Correction?)
  | approve_waiting(meanwhile: Correction?)
  | send_or_take_back
  | crash

type Actions = List<Action> where it.size <= 16

type Model {
  rows: List<List<Work>> = [[:knit, :knit, :knit], [:purl, :skip, :knit]],
  is_sent: Bool = true,
  verdicts: List<Verdict?> = [none, none, none],
  was_decided: List<Bool> = [false, false, false],
  returned_pages: List<List<Work>?> = [none, none, none],  // If the latest decision was a return.
}

fn Model.page(self, size: Int) -> List<Work> {
  @rows.map(row => row[size]).filter(work => work is not :skip)
}

fn Model.status(self, size: Int) -> Status {
  if @verdicts[size] is some(:approved) { return :approved }
  if @verdicts[size] is some(:returned) { return :returned }
  if @page(size).is_empty() { return :empty }
  if @page(size).has(:knit_too_few) { return :miscounted }
  if not @is_sent { return :adds_up }
  if @was_decided[size] { :corrected } else { :waiting }
}

fn Model.decide(edit self, size: Int, verdict: Verdict) {
  (@verdicts[size], @was_decided[size]) = (verdict, true)
  @returned_pages[size] = if verdict is :returned { @page(size) } else { none }
}

fn Model.is_counted(self, size: Int) -> Bool {
  @status(size) is :waiting | :corrected and @returned_pages[size] != @page(size)
}

const cast_ons: List<Count> = [16, 20, 24]

fn row_of(works: [Work]) -> Row {
  var knits = List<Count>(), purls = List<Count>()
  for size, work in works {
    knits.push(match work {
      :knit | :skip => cast_ons[size]
      :knit_too_few => 3
      :purl => 0
    })

    purls.push(if work is :purl { cast_ons[size] } else { 0 })
  }

  steps: List<Step> = [Step { stitch: :k, counts: knits }, Step { stitch: :p, counts: purls }]
  Row { parts: [Part { id: 0, steps }], is_worked: works.map(work => work is not :skip) }
}

// Makes a correction in both. One that names a row which isn't there does nothing.
fn correct(edit model: Model, ann: TestClient, id: Str, correction: Correction) {
  (before, saved) = (copy model, rows_of(ann, id))
  match correction {
    :add(above, (small, medium, large)) => {
      model.rows.insert(min(above, saved.size), [small, medium, large])
      ann.send(Server.rows.add(id, Seen.of([0, 1, 2]), saved.get(above)?.id, [
        row_of([small, medium, large]),
      ]))
    }
    :rework(row, size, work) => if saved.get(row) is some(placed) {
      model.rows[row][size] = work
      edited = Edit.of(placed.row, row_of(model.rows[row]))
      _ = ann.send(Server.rows.change(id, Seen.of([0, 1, 2]), placed.id, edited))
    }
    :move_to_end(row) => if saved.get(row) is some(placed) {
      model.rows.push(model.rows.remove(row))
      ann.send(Server.rows.move(id, placed.id, none))
    }
    :delete(row) => if saved.get(row) is some(placed) {
      _ = model.rows.remove(row)
      ann.send(Server.rows.delete(id, Seen.of(placed)))
    }
    :add_and_delete => {
      correct(edit model, ann, id, :add(0, (:purl, :purl, :purl)))
      correct(edit model, ann, id, :delete(0))
    }
  }

  for size in 0..3 {
    if model.page(size) != before.page(size) { model.verdicts[size] = none }
  }
}

test "the server agrees with a plain model" (actions: Actions) with scenarios {
  set_time_limit(3m)
  play(() => {
    (ann, eve) = (joined("ann"), editor("eve"))
    var model = Model {}
    id = sent(ann, "")
    ann.send(Server.rows.add(id, Seen.of([0, 1, 2]), none, model.rows.map(works => row_of(works))))
    for action in actions {
      match action {
        :correct(correction) => correct(edit model, ann, id, correction)
        :decide(size, verdict, meanwhile) => {
          (press, on_screen) = (deciding(ann, id, size, verdict, "Noted."), model.page(size))
          if meanwhile is some(correction) { correct(edit model, ann, id, correction) }
          adds_up = not on_screen.is_empty() and not on_screen.has(:knit_too_few)
          is_fair =
            model.is_sent and model.page(size) == on_screen and (adds_up or verdict is :returned)
          status = eve.post_call(press).status()
          expect if is_fair { status == 200 } else { 400 <= status < 500 }
          if is_fair { model.decide(size, verdict) }
        }
        :approve_waiting(meanwhile) => {
          (press, on_screen) = (pressing(ann, id), copy model)
          counted = [0, 1, 2].filter(size => model.is_counted(size))
          if meanwhile is some(correction) { correct(edit model, ann, id, correction) }
          is_fair = model.is_sent and counted.all(size => model.page(size) == on_screen.page(size))
          status = eve.post_call(press).status()
          expect if is_fair { status == 200 } else { 400 <= status < 500 }
          for size in counted {
            if is_fair { model.decide(size, :approved) }
          }
        }
        :send_or_take_back => {
          model.is_sent = not model.is_sent
          ann.send(Server.patterns.set_sent(id, model.is_sent))
        }
        :crash => {
          kill()
          start([])
        }
      }

      statuses = List.filled_by(3, size => model.status(size))
      expect rows_of(ann, id).map(placed => placed.row) == model.rows.map(works => row_of(works))
      expect statuses_of(ann, id) == statuses
      charted = eve.send(Server.chart.rows()).map(row => row.sizes.map(size => size.status))
      expect charted == if model.is_sent { [statuses] } else { [] }
    }
  })
}
