// Knits generated patterns a stitch at a time, straight from the rows for all sizes, and compares
// that with the app's count. The knitter shares no code with it.
import ./design { Design, GarmentSize, Part, PlacedRepeat, PlacedRow, Row, RowRepeat, Step }
import ./instructions { Count }
import ./stitches { Stitch }
import ./tally { Tally }
import ./working { Attempt }

type Needles { left: Int, right: Int = 0, open_times: List<Int> = [] }

fn Needles.work(edit self, part: Part, size: Size) {
  for step in part.steps {
    for _ in 0..step.counts[size] {
      match step.stitch {
        :k | :p | :sl => (@left, @right) = (@left - 1, @right + 1)
        :m1 | :yo => @right += 1
        :kfb => (@left, @right) = (@left - 1, @right + 2)
        :k2tog | :p2tog | :ssk => (@left, @right) = (@left - 2, @right + 1)
      }
    }
  }
}

// Returns none if the row goes wrong.
fn knit_row(row: Row, size: Size, on_needle: Int) -> Needles? {
  var needles = Needles { left: on_needle }
  for part in row.parts {
    until = part.until else {
      for _ in 0..(part.times?.get(size) else 1) { needles.work(part, size) }
      continue
    }

    var trial = Needles { left: 0 }, times = 0
    trial.work(part, size)
    if trial.left == 0 { return none }
    while needles.left > until[size] {
      needles.work(part, size)
      times += 1
    }

    if needles.left != until[size] { return none }
    needles.open_times.push(times)
  }

  is_too_wide = needles.right > 9_999 and needles.open_times.size > 0
  if needles.left != 0 or is_too_wide { none } else { needles }
}

// `stopped_at` is a row's number and which time it was, or 0 for the repeat under that row.
type Piece {
  counts: List<Int>,
  open_times: List<Int> = [],
  after_repeats: List<Int> = [],
  stopped_at: (Int, Int)? = none,
  rows_in_all: Int = 0,
}

fn Piece.on_needle(self) -> Int { @counts[@counts.size - 1] }

fn Piece.add_row(edit self, row: Row, size: Size, number: Int, time: Int) {
  if not row.is_worked[size] { return }
  @rows_in_all += 1
  if @stopped_at is not none { return }
  if knit_row(row, size, @on_needle()) is some(needles)
      and (time > 1 or row.stated is none or row.stated?.get(size) == needles.right) {
    @counts.push(needles.right)
    if time == 1 { @open_times.extend(needles.open_times) }
  } else {
    @stopped_at = (number, time)
  }
}

fn knit(design: Design, size: Size) -> Piece {
  var piece = Piece { counts: [design.sizes[size].cast_on] }
  for index, placed in design.rows {
    piece.add_row(placed.row, size, index + 1, 1)
    under = design.repeats.first_where(it => it.end == index + 1) else continue
    for more in 0..under.repeat.more[size] {
      for i in under.start..under.end { piece.add_row(design.rows[i].row, size, i + 1, more + 2) }
    }

    is_worked = design.rows[under.start..under.end].any(it => it.row.is_worked[size])
    if not is_worked or piece.stopped_at is not none { continue }
    if under.repeat.stated is some(stated) and stated[size] != piece.on_needle() {
      piece.stopped_at = (index + 1, 0)
    } else {
      piece.after_repeats.push(piece.on_needle())
    }
  }

  piece
}

// ## Patterns in two sizes

type Few = Int where 0 <= it <= 3
type Stating = nothing | truly | wrongly_in_one
type DrawnPart { stitch: Stitch, count: Few, until: Few? }
type DrawnParts = List<DrawnPart> where it.size <= 2
type DrawnRepeat { rows_above: Few, more: (Few, Few), stating: Stating }
type DrawnRow { parts: DrawnParts, skipped_by: Few, stating: Stating, repeat: DrawnRepeat? }
type DrawnRows = List<DrawnRow> where it.size <= 20

fn stated_for(design: Design, stating: Stating) -> List<Count>? {
  if stating is :nothing { return none }
  List.filled_by(2, size => {
    slip = if stating is :wrongly_in_one { size } else { 0 }
    Count(min(knit(design, size).on_needle() + slip, 9_999))
  })
}

// Random rows seldom add up. So each ends with "k to end", and one that fails in S at once is left
// out. That leaves L to fail early, and S to fail deep in a repeat or not at all.
fn design_of(drawn: [DrawnRow]) -> Design {
  var design = Design {
    sizes: [
      GarmentSize { id: 0, name: "S", cast_on: 48 },
      GarmentSize { id: 1, name: "L", cast_on: 7 },
    ],
  }

  for it in drawn {
    parts = (it.parts + [DrawnPart { stitch: :k, count: 1, until: 0 }]).map(part => Part {
      id: 0,
      steps: [Step { stitch: part.stitch, counts: [part.count, part.count] }],
      until: part.until.map(until => List.filled(2, Count(until))),
    })

    var longer = copy design
    longer.rows.push(PlacedRow {
      id: "",
      row: Row { parts, is_worked: [it.skipped_by != 2, it.skipped_by != 3] },
    })

    end = longer.rows.size
    if knit(longer, 0).stopped_at == (end, 1) { continue }
    longer.rows[end - 1].row.stated = stated_for(longer, it.stating)
    if it.repeat is some(repeat) {
      start = max(end - 1 - repeat.rows_above, longer.repeats.last()?.end else 0)
      longer.repeats.push(PlacedRepeat {
        id: "",
        start,
        end,
        repeat: RowRepeat { more: [repeat.more.0, repeat.more.1] },
      })

      longer.repeats[longer.repeats.size - 1].repeat.stated = stated_for(longer, repeat.stating)
    }

    design = longer
  }

  design
}

test "the count and the failure are those that a knitter meets" (drawn: DrawnRows) {
  design = design_of(drawn)
  for size in 0..2 {
    (tally, piece) = (Tally(design, size), knit(design, size))
    stopped_at = tally.failure.map(failure => match failure.place {
      :row(number, time) => (number, time else 1)
      :repeat(placed) => (Int(placed.end), 0)
    })

    expect stopped_at == piece.stopped_at
    expect design.instructions_at(size).adds_up()
      == (piece.rows_in_all > 0 and piece.stopped_at is none)
    expect tally.counts == piece.counts and tally.rows_in_all == piece.rows_in_all
    expect tally.repeat_cells.filter_map(cell => if cell is :worked(_, left) {
      some(left)
    } else {
      none
    }) == piece.after_repeats

    var open_times = List<Int>()
    for index, cell in tally.cells {
      if cell is :worked(available, _) and design.rows[index].row.line_at(size) is some(line) {
        open_times.extend(Attempt(line, available).open_times)
      }
    }

    expect open_times == piece.open_times
  }
}
