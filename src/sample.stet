// A pattern for a newcomer to try the app with.
import server/backend { Tx, User }
import ../share/arranging { with_ids }
import ../share/design { Design, GarmentSize, Sizes }
import ../share/reading
import ./pattern { Details }
import ./patterns
import ./state { State }

const details = Details {
  title: "Fenland Hat",
  issue: "Sample",
  description: "An eyelet hat in DK wool, worked in the round on 4 mm needles. One size has a wrong number in it, for you to find and correct.",
}

const sizes: List<GarmentSize> = [
  GarmentSize { id: 1, name: "Baby", cast_on: 72 },
  GarmentSize { id: 2, name: "Child", cast_on: 80 },
  GarmentSize { id: 3, name: "S", cast_on: 88 },
  GarmentSize { id: 4, name: "M", cast_on: 96 },
  GarmentSize { id: 5, name: "L", cast_on: 104 },
]

// Size M's repeat in row 8 should be 13.
const written: Str = """
  [k2, p2] 18 (20, 22, 24, 26) times. Note: Join in the round, and repeat for 4 cm.
  [k9 (10, 11, 12, 13), m1] 8 times
  k80 (88, 96, 104, 112)
  [yo, k2tog, k2] 20 (22, 24, 26, 28) times
  k80 (88, 96, 104, 112). Note: Repeat until the crown is 5 cm short.
  [k6, k2tog] 10 (11, 12, 13, 14) times
  k70 (77, 84, 91, 98)
  [k5, k2tog] 10 (11, 12, 12, 14) times
  k60 (66, 72, 78, 84)
  [k4, k2tog] 10 (11, 12, 13, 14) times
  [k3, k2tog] 10 (11, 12, 13, 14) times
  [k2, k2tog] 10 (11, 12, 13, 14) times
  [k1, k2tog] 10 (11, 12, 13, 14) times
  k2tog 10 (11, 12, 13, 14) times. Note: Draw the yarn through what's left.
  """

// Gives the user a draft of their own, and returns its id.
export mutation add(user: User, edit db: State, edit tx: Tx) -> Text {
  patterns.start(edit db, edit tx, user, details, sample_design())
}

fn sample_design() -> Design {
  parsed = reading.read_lines(written, sizes.size).rows catch _ { panic("the sample is readable") }
  Design {
    sizes: Sizes.of(sizes) else panic("the sample's sizes are distinct"),
    rows: with_ids("sample", parsed),
  }
}
