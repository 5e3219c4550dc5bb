import calls { ExportCall }
import tasks
import server/scenarios { TestClient }
import ../share/notation
import ../share/reading
import ./account { joined }
import ./main { play }
import ./pattern { hat_rows }
import ./patterns { sheet_of, started }

with scenarios

fn parsed(text: Str) -> List<Row> {
  reading.read_rows(text, 3) catch e { panic("{e.reason}") }
}

pub fn adding(id: Str, text: Str, before: Text? = none) -> ExportCall<()> {
  Server.rows.add(id, [0, 1, 2], before, parsed(text))
}

// Starts a pattern that has these rows, and returns its id.
pub fn written(designer: TestClient, text: Str = hat_rows, title: Str = "Hat") -> Text {
  id = started(designer, title)
  designer.send(adding(id, text))
  id
}

// The call that replaces the row with this number, as `reader` sees it now.
pub fn rewriting(reader: TestClient, id: Str, number: Int, text: Str) -> ExportCall<Row> {
  placed = copy rows_of(reader, id)[number - 1]
  Server.rows.change(id, [0, 1, 2], placed.id, Edit.of(placed.row, parsed(text)[0]))
}

pub fn rows_of(reader: TestClient, id: Str) -> List<PlacedRow> { sheet_of(reader, id).design.rows }

pub fn row_texts(reader: TestClient, id: Str) -> List<Text> {
  rows_of(reader, id).map(placed => notation.row_text(placed.row))
}

test "rows are added, changed, moved and deleted" {
  play(() => {
    ann = joined("ann")
    id = written(ann, "k1\nk4")
    ann.send(adding(id, "k2\nk3", before: rows_of(ann, id)[1].id))
    _ = ann.send(rewriting(ann, id, 3, "p3"))
    expect row_texts(ann, id) == ["k1", "k2", "p3", "k4"]

    rows = rows_of(ann, id)
    ann.send(Server.rows.move(id, rows[0].id, rows[3].id))
    ann.send(Server.rows.move(id, rows[1].id, none))
    ann.send(Server.rows.delete(id, Seen.of(rows[3])))
    expect row_texts(ann, id) == ["p3", "k1", "k2"]
  })
}

test "a screen that's out of date can't overwrite or delete a row that has changed" {
  play(() => {
    ann = joined("ann")
    id = written(ann, "k1")
    (seen, late) = (copy rows_of(ann, id)[0], rewriting(ann, id, 1, "k3"))
    _ = ann.send(rewriting(ann, id, 1, "k2"))
    expect ann.send(late) fails e and e.code == "changed_elsewhere"
    expect ann.send(Server.rows.delete(id, Seen.of(seen))) fails e and e.code == "changed_elsewhere"

    ann.send(Server.rows.delete(id, Seen.of(rows_of(ann, id)[0])))
    expect ann.send(late) fails e and e.message == "That row has been deleted."
  })
}

test "numbers that were written for other sizes are refused" {
  play(() => {
    ann = joined("ann")
    id = written(ann, "k1")
    too_few = Server.rows.add(id, [0, 1, 2], none, reading.read_rows("k1", 2))
    expect ann.send(too_few) fails e and e.message.starts_with("Give a number for each")

    (late, sizes) = (rewriting(ann, id, 1, "k1 (2, 3)"), sheet_of(ann, id).design.sizes)
    _ = ann.send(Server.patterns.change_sizes(id, Edit.of(sizes, sizes.reversed())))
    expect ann.send(adding(id, "k1 (2, 3)")) fails e and e.message.contains("sizes have changed")
    expect ann.send(late) fails e and e.message.contains("sizes have changed")
  })
}

test "of two tabs that add the 300th row at once, one is told that the pattern is full" {
  play(() => {
    ann = joined("ann")
    id = written(ann, "k1\n".repeat(299))
    replies = tasks.map_index(2, _ => ann.post_call(adding(id, "p1")))
    expect replies.count(reply => reply.contains("A pattern can have up to 300 rows.")) == 1
    expect rows_of(ann, id).size == 300
  })
}
