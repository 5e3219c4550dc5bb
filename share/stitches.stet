// The stitches that a row is built from.

pub type Effect = plain | increase | decrease

// A case's name is its abbreviation in a pattern. `takes` is how many stitches it works off the
// left needle, and `makes` is how many it puts on the right.
pub table Stitch | effect: Effect | takes: Size | makes: Size | meaning: Str {
  k              | :plain         | 1           | 1           | "knit"
  p              | :plain         | 1           | 1           | "purl"
  sl             | :plain         | 1           | 1           | "slip"
  m1             | :increase      | 0           | 1           | "make one"
  yo             | :increase      | 0           | 1           | "yarn over"
  kfb            | :increase      | 1           | 2           | "knit front and back"
  k2tog          | :decrease      | 2           | 1           | "knit two together"
  p2tog          | :decrease      | 2           | 1           | "purl two together"
  ssk            | :decrease      | 2           | 1           | "slip, slip, knit"
}

// An increase adds a stitch, and a decrease turns two into one.
claim every stitch: Stitch {
  match stitch.effect {
    :plain => stitch.takes == 1 and stitch.makes == 1
    :increase => stitch.makes == stitch.takes + 1
    :decrease => stitch.takes == 2 and stitch.makes == 1
  }
}

// How many come off the needle, and how many are left, when these are worked one at a time.
pub spec fn taken_by(worked: [Stitch]) -> Int { worked.sum(stitch => stitch.takes) }
pub spec fn made_by(worked: [Stitch]) -> Int { worked.sum(stitch => stitch.makes) }
