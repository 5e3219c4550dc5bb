// The shape of one size's knitting, for drawing. Each row is a band as wide as its stitch count,
// and they're stacked from the cast-on upward, as the fabric grows.
import ./tally { Tally }

pub const width = 1_000
pub const height = 720

pub data Band { left: Int, right: Int, top: Int, bottom: Int }

// The bands stop below the first row that fails. `failed` is that row, as wide as what it uses.
pub data Outline { bands: List<Band>, failed: Band? }

// All the sizes are drawn to one scale, so that they can be compared.
pub fn Outline.new(tally: Tally, all_sizes: [Tally]) -> Outline {
  widest = all_sizes.flat_map(other => other.counts).max() else tally.size.cast_on
  levels = 1 + tally.cells.count(cell => cell is not :skipped)
  counts = tally.counts
  Outline {
    bands: List.filled_by(counts.size, level => band(counts[level], widest, level, levels)),
    failed: tally.failure.map(failure => {
      uses = if failure.fault is :miscounted(needed) { needed } else { failure.available }
      band(min(uses, widest), widest, counts.size, levels)
    }),
  }
}

fn band(count: Int, widest: Int, level: Int, levels: Int) -> Band {
  reach = count * width / widest / 2
  Band {
    left: width / 2 - reach,
    right: width / 2 + reach,
    top: height - (level + 1) * height / levels,
    bottom: height - level * height / levels,
  }
}

// The corners of an SVG polygon round these bands: up the left side, and down the right.
pub fn points(bands: [Band]) -> Text {
  up = bands.map(it => "{it.left},{it.bottom} {it.left},{it.top}")
  down = bands.reversed().map(it => "{it.right},{it.top} {it.right},{it.bottom}")
  (up + down).join(" ")
}
