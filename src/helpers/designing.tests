// What a designer does in a scene. A helper whose name ends in "ing" returns a call, to send later
// or as someone else.
import calls { Edit, ExportCall, Seen }
import server/scenarios { TestClient }
import ../../share/arranging { ChosenRepeat }
import ../../share/design { GarmentSize, PlacedRow, Row, RowRepeat, Sizes }
import ../../share/instructions { Count }
import ../../share/notation
import ../../share/reading
import ../pattern { Details }
import ../patterns { NewPattern }
import ../repeats
import ../rows
import ../sheets { Sheet }
import ./samples { hat_rows, three_sizes }

// Starts a pattern in the sizes S, M and L, which cast on 16, 20 and 24, and returns its id.
pub fn started(designer: TestClient, title: Str = "Hat") -> Text {
  new = NewPattern { details: Details { title }, sizes: three_sizes() }
  designer.send(Server.patterns.create(new))
}

// Starts a pattern that has these rows, and returns its id.
pub fn written(designer: TestClient, text: Str = hat_rows, title: Str = "Hat") -> Text {
  id = started(designer, title)
  designer.send(adding(id, text))
  id
}

// Writes a pattern and sends it to the editors.
pub fn sent(designer: TestClient, rows: Str = hat_rows, title: Str = "Hat") -> Text {
  id = written(designer, rows, title)
  designer.send(Server.patterns.set_sent(id, true))
  id
}

pub fn sheet_of(reader: TestClient, id: Str) -> Sheet { reader.send(Server.sheets.one(id)) }

// ## Sizes

pub fn sizes_of(reader: TestClient, id: Str) -> List<GarmentSize> {
  sheet_of(reader, id).design.sizes
}

// The call that replaces the sizes that this sheet has.
pub fn resizing(sheet: Sheet, sizes: List<GarmentSize>) -> ExportCall<Sizes> {
  Server.patterns.change_sizes(sheet.id, Edit.of(sheet.design.sizes, sizes))
}

pub fn set_sizes(designer: TestClient, id: Str, sizes: List<GarmentSize>) {
  _ = designer.send(resizing(sheet_of(designer, id), sizes))
}

pub fn cast_on(designer: TestClient, id: Str, counts: [Int]) {
  var sizes = sizes_of(designer, id)
  for i, count in counts { sizes[i].cast_on = count }
  set_sizes(designer, id, sizes)
}

// ## Rows

pub fn rows_of(reader: TestClient, id: Str) -> List<PlacedRow> { sheet_of(reader, id).design.rows }

pub fn row_texts(reader: TestClient, id: Str) -> List<Text> {
  rows_of(reader, id).map(placed => notation.row_text(placed.row))
}

fn parsed(text: Str) -> List<Row> {
  reading.read_lines(text, 3).rows catch e { panic("{e.reason}") }
}

pub fn adding(id: Str, text: Str, before: Text? = none) -> ExportCall<()> {
  Server.rows.add(id, Seen.of([0, 1, 2]), before, parsed(text))
}

// The call that types these lines under the rows that `reader` sees now.
pub fn typing(reader: TestClient, id: Str, text: Str) -> ExportCall<()> {
  row_ids = sheet_of(reader, id).design.row_ids()
  pasted = reading.read_lines(text, 3, row_ids.size) catch e { panic("{e.reason}") }
  Server.rows.paste(id, Seen.of([0, 1, 2]), row_ids, pasted)
}

// The call that replaces the row with this number, as `reader` sees it now.
pub fn rewriting(reader: TestClient, id: Str, number: Int, text: Str) -> ExportCall<Row> {
  placed = copy rows_of(reader, id)[number - 1]
  Server.rows.change(id, Seen.of([0, 1, 2]), placed.id, Edit.of(placed.row, parsed(text)[0]))
}

// ## Repeats of rows

// The call that repeats the row with this number once more.
pub fn repeating(reader: TestClient, id: Str, number: Int) -> ExportCall<()> {
  row_id = copy rows_of(reader, id)[number - 1].id
  repeat = RowRepeat { more: [1, 1, 1], stated: [16, 20, 24] }
  Server.repeats.add(id, Seen.of([0, 1, 2]), ChosenRepeat {
    first_id: row_id,
    last_id: row_id,
    repeat,
  })
}

// The call that changes how often the first repeat is worked, as `reader` sees it now.
pub fn recounting(reader: TestClient, id: Str, more: List<Count>) -> ExportCall<ChosenRepeat> {
  design = sheet_of(reader, id).design
  was = ChosenRepeat(design, design.repeats[0])
  now = ChosenRepeat { ..was, repeat: RowRepeat { ..was.repeat, more } }
  Server.repeats.change(id, Seen.of([0, 1, 2]), design.repeats[0].id, Edit.of(was, now))
}

// The call that removes the first repeat, as `reader` sees it now.
pub fn removing(reader: TestClient, id: Str) -> ExportCall<()> {
  design = sheet_of(reader, id).design
  Server.repeats.delete(id, design.repeats[0].id, Seen.of(ChosenRepeat(design, design.repeats[0])))
}
