// Draws the shape of one size's knitting, in which a slip in the shaping is easy to see.
import ../../share/notation { stitches }
import ../../share/outline { Outline, height, points, width }
import ../../share/tally { Tally }

pub view Shape(tally: Tally, all_sizes: List<Tally>, is_textured: Bool = false) {
  live outline = Outline(tally, all_sizes)

  <svg
    class="shape"
    viewBox="0 0 {width * @outline.zoom} {height * @outline.zoom}"
    aria-hidden="true"
  >
    <polygon class="fabric" points={points(@outline.bands)}/>
    if is_textured {
      <pattern
        id="stockinette"
        width="40"
        height="30"
        patternUnits="userSpaceOnUse"
        patternTransform="scale({@outline.zoom})"
      >
        <path d="M5 4 L20 26 L35 4"/>
      </pattern>
      <polygon fill="url(#stockinette)" points={points(@outline.bands)}/>
    }
    if @outline.failed is some(band) { <polygon class="failed-row" points={points([band])}/> }
  </svg>
}

pub view ShapeCard(tally: Tally, all_sizes: List<Tally>) {
  <figure class="card stack shape-card">
    <Shape tally={tally} all_sizes={all_sizes} is_textured={true}/>
    <figcaption>{caption(tally)}</figcaption>
  </figure>
}

fn caption(tally: Tally) -> Text {
  start: Text = "From {stitches(tally.size.cast_on)} at the bottom"
  if tally.failure is some(failure) {
    return "{start}, as far as {failure.place.label()}, which fails."
  }

  "{start} to {(tally.counts.last() else tally.size.cast_on).with_commas()} at the top."
}
