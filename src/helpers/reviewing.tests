// What an editor does in a scene.
import calls { ExportCall, Seen }
import server/scenarios { TestClient }
import ../../share/standings { WaitingSize, review_of }
import ../../share/status { Status, Verdict }
import ../patterns
import ../reviews { SizeOnScreen }
import ../sheets { Sheet }
import ./designing { sheet_of }

pub fn statuses_of(reader: TestClient, id: Str) -> List<Status> {
  sheet_of(reader, id).sizes.map(size => size.status)
}

// The call that decides on a size as `reader` sees it now.
pub fn deciding(
  reader: TestClient,
  id: Str,
  size_id: Int,
  verdict: Verdict,
  note: Str = "",
) -> ExportCall<()> {
  sheet = sheet_of(reader, id)
  seen = SizeOnScreen {
    size_id,
    instructions: sheet.design.instructions(size_id) else panic("no such size"),
    last_decided_at: review_of(sheet.reviews, size_id)?.decided_at,
  }

  Server.reviews.decide(id, Seen.of(seen), verdict, note)
}

pub fn approve(reviewer: TestClient, id: Str, size_ids: [Int] = [0, 1, 2]) {
  for size_id in size_ids { reviewer.send(deciding(reviewer, id, size_id, :approved)) }
}

pub fn make_ready(designer: TestClient, reviewer: TestClient, id: Str) {
  designer.send(Server.patterns.set_sent(id, true))
  approve(reviewer, id)
  expect sheet_of(designer, id).stage is :ready
  scenarios.wait(15s)
}

// The call that the button makes on this sheet.
pub fn pressing_on(sheet: Sheet) -> ExportCall<List<Text>> {
  approving(sheet, standings.counted(sheet.sizes, sheet.reviews).map(size => size.size_id))
}

pub fn pressing(reader: TestClient, id: Str) -> ExportCall<List<Text>> {
  pressing_on(sheet_of(reader, id))
}

// This asks for these sizes, whether or not they're waiting.
pub fn approving(sheet: Sheet, size_ids: [Int]) -> ExportCall<List<Text>> {
  sizes = size_ids.map(size_id => WaitingSize {
    size_id,
    last_decided_at: review_of(sheet.reviews, size_id)?.decided_at,
  })

  Server.reviews.approve_waiting(sheet.id, sheet.design, Seen.of(sizes))
}
