// Works out which of a size's rows have changed since an editor decided on it. A decision keeps
// neither the rows' ids nor their numbers, so this goes by what the rows say.
import diff
import ./design { Design }
import ./instructions { Line }
import ./notation

// Each number is a row's number today. `after` is none for a row that came after the cast-on.
pub type RowChange =
  | changed(number: Int, was: Line, now: Line)
  | added(number: Int, line: Line)
  | removed(after: Int?, line: Line)

// Gives the changes in order, from the rows in `before` to those that the size at `position` has.
pub fn since(before: [Line], design: Design, position: Size) -> List<RowChange> {
  var after = List<Line>(), numbers = List<Int>()
  for index, placed in design.rows {
    after.push(placed.row.line_at(position) else continue)
    numbers.push(index + 1)
  }

  var changes = List<RowChange>(), old_at: Size = 0, new_at: Size = 0

  // The last pair stands for the end of the pattern.
  for (old_index, new_index) in counterparts(before, after) + [(before.size, after.size)] {
    previous: Int? = if new_at > 0 { numbers[new_at - 1] } else { none }
    for line in before[old_at..old_index] { changes.push(:removed(previous, line)) }
    for index in new_at..new_index { changes.push(:added(numbers[index], after[index])) }
    if old_index == before.size { break }
    (was, now) = (before[old_index], after[new_index])
    if was != now { changes.push(:changed(numbers[new_index], was, now)) }
    (old_at, new_at) = (old_index + 1, new_index + 1)
  }

  changes
}

// Says which old line became which new one, by their indexes and in order. Between two lines that
// stayed the same, it pairs those that are most alike.
fn counterparts(before: [Line], after: [Line]) -> List<(Size, Size)> {
  var pairs = List<(Size, Size)>(), old_at: Size = 0, new_at: Size = 0
  for (old_index, new_index) in unchanged(before, after) + [(before.size, after.size)] {
    gone = before[old_at..old_index].map(notation.line_with_note)
    come = after[new_at..new_index].map(notation.line_with_note)
    for (i, j) in diff.pair_lines(gone, come, text => text.bytes) {
      pairs.push((old_at + i, new_at + j))
    }

    if old_index == before.size { break }
    pairs.push((old_index, new_index))
    (old_at, new_at) = (old_index + 1, new_index + 1)
  }

  pairs
}

// Finds as many lines as it can that stayed the same, in order. Of the ways to do that, it takes
// one that leaves the most of the others opposite each other. `diff.items` doesn't, so among
// identical rows it could show one changed row as an addition there and a removal far away.
fn unchanged(before: [Line], after: [Line]) -> List<(Size, Size)> {
  // Each line is compared with every other, which is quicker by a number that stands for it.
  var codes = Map<Line, Int>()
  for line in before + after { _ = codes.get_or_insert(line, codes.size) }
  (olds, news) = (before.map(line => codes[line]), after.map(line => codes[line]))

  // scores[i][j] is the best for olds[i..] and news[j..]. A changed line scores 1, and one that's
  // the same scores more than all the changed ones could.
  var scores = List.filled(olds.size + 1, List.filled(news.size + 1, 0))
  for i in reverse 0..olds.size {
    for j in reverse 0..news.size {
      paired = scores[i + 1][j + 1] + if olds[i] == news[j] { olds.size + 1 } else { 1 }
      scores[i][j] = max(paired, max(scores[i + 1][j], scores[i][j + 1]))
    }
  }

  var same = List<(Size, Size)>(), i: Size = 0, j: Size = 0
  while i < olds.size and j < news.size {
    if olds[i] == news[j] {
      same.push((i, j))
      (i, j) = (i + 1, j + 1)
    } else if scores[i][j] == scores[i + 1][j] {
      i += 1
    } else if scores[i][j] == scores[i][j + 1] {
      j += 1
    } else {
      (i, j) = (i + 1, j + 1)
    }
  }

  same
}
