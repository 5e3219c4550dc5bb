// Patterns as plain values, which need no server.
import ../../share/design { Design, GarmentSize, PlacedRow }
import ../../share/reading
import ../../share/status { Verdict }
import ../pattern { Decision, Details, Pattern }

// The sizes S, M and L have the ids 0, 1 and 2.
pub fn three_sizes() -> List<GarmentSize> {
  [
    GarmentSize { id: 0, name: "S", cast_on: 16 },
    GarmentSize { id: 1, name: "M", cast_on: 20 },
    GarmentSize { id: 2, name: "L", cast_on: 24 },
  ]
}

// S goes from 16 stitches to 12, M from 20 to 15, and L from 24 to 18.
pub const hat_rows: Str = """
  [k2, p2] 4 (5, 6) times
  [k2, k2tog] 4 (5, 6) times
  k12 (15, 18)
  """

pub const sleeve: Str = """
  k1, m1, k to last st, m1, k1. 42 (46, 50) sts
  Purl
  Knit
  Purl
  Knit
  Purl
  Repeat rows 1-6 14 (16, 18) more times. 70 (78, 86) sts
  Knit
  """

pub fn design_of(text: Str) -> Design {
  var rows = List<PlacedRow>()
  for index, row in reading.read_lines(text, 3).rows { rows.push(PlacedRow { id: "{index}", row }) }
  Design { sizes: three_sizes(), rows }
}

pub fn hat(rows: Str = hat_rows) -> Pattern {
  Pattern {
    details: Details { title: "Hat" },
    design: design_of(rows),
    edited_at: Moment.epoch(),
    is_sent: true,
  }
}

pub fn decision_on(pattern: Pattern, size_id: Int, verdict: Verdict, by: Str = "eve") -> Decision {
  instructions = pattern.design.instructions(size_id) else panic("no such size")
  Decision { verdict, note: "", editor_id: by, decided_at: Moment.epoch(), instructions }
}

pub fn approved_hat() -> Pattern {
  var pattern = hat()
  for size_id in 0..3 {
    pattern.decide(size_id, decision_on(pattern, size_id, :approved))
  }

  pattern
}

// S and L are returned, and M is approved.
pub fn returned_hat() -> Pattern {
  var pattern = approved_hat()
  for size_id in [0, 2] {
    pattern.decide(size_id, decision_on(pattern, size_id, :returned))
  }

  pattern
}
