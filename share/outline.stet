// The shape of one size's knitting, for drawing. Each row is a band as wide as its stitch count,
// and they're stacked from the cast-on upward, as the fabric grows.
import ./tally { Tally }

pub const width = 1_000
pub const height = 720

pub data Band { left: Int, right: Int, top: Int, bottom: Int }

// The bands stop below the first row that fails. `failed` is that row, as wide as what it uses, or
// the last row of a repeat that fails. The width and the height are multiplied by `zoom`, so that
// no row of a long piece is rounded away.
pub data Outline { bands: List<Band>, failed: Band?, zoom: Int }

// All the sizes are drawn to one scale, so that they can be compared.
pub fn Outline.new(tally: Tally, all_sizes: [Tally]) -> Outline {
  widest = all_sizes.filter_map(other => other.counts.max()).max() else tally.size.cast_on
  (counts, levels) = (tally.counts, 1 + tally.rows_in_all)
  bands = List.filled_by(counts.size, level => band(counts[level], widest, level, levels))
  failed = tally.failure.map(failure => {
    if failure.place is :repeat(_) { return bands[bands.size - 1] }
    uses = if failure.fault is :miscounted(needed) { needed } else { failure.available }
    band(min(uses, widest), widest, counts.size, levels)
  })

  Outline { bands, failed, zoom: zoom_for(levels) }
}

fn zoom_for(levels: Int) -> Int { (2 * levels).ceil_div(height) }

fn band(count: Int, widest: Int, level: Int, levels: Int) -> Band {
  (across, up) = (width * zoom_for(levels), height * zoom_for(levels))
  reach = count * across / widest / 2
  Band {
    left: across / 2 - reach,
    right: across / 2 + reach,
    top: up - (level + 1) * up / levels,
    bottom: up - level * up / levels,
  }
}

// The corners of an SVG polygon round these bands: up the left side, and down the right.
pub fn points(bands: [Band]) -> Text {
  up = bands.map(it => "{it.left},{it.bottom} {it.left},{it.top}")
  down = bands.reversed().map(it => "{it.right},{it.top} {it.right},{it.bottom}")
  (up + down).join(" ")
}
