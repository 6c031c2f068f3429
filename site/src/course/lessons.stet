// The lessons, each of which adds one idea to those before it.
import ../rules/swatch { Mistake, Setup }
import ./exercise { Exercise }
import ../rules/pattern { Pattern }

pub const count = 8

pub type Number = Int where 1 <= it <= count

pub fn numbered(number: Number) -> Exercise { all[number - 1] }

const all: List<Exercise> = [
  Exercise {
    title: "The dropped stitch",
    brief: "A loop slid off the needle and left a ladder. Catch it on the hook, pull each strand "
      + "through from the lowest up, and put it back on the needle.",
    tip: "Stretch the ladder gently sideways before each pull. The lowest strand likes to hide.",
    setup: Setup {
      pattern: Pattern(:stockinette),
      mistakes: [Mistake { flaw: :dropped, column: 4, row: 5 }],
    },
  },
  Exercise {
    title: "A stray bump",
    brief: "One stitch is reversed: it was purled when it should have been knitted. Release its "
      + "column until the bump comes out, and no further. Then hook it back up.",
    tip: "A purl’s bump is the head of the loop below it, so in stripes it has the lower row’s color.",
    setup: Setup {
      pattern: Pattern(:stockinette),
      mistakes: [Mistake { flaw: :reversed, column: 6, row: 6 }],
    },
  },
  Exercise {
    title: "Crossed legs",
    brief: "Somewhere among the Vs is an X. Release its column until that stitch is the live loop, "
      + "twist it open on the hook, and climb back up.",
    tip: "On the needle, an untwisted loop usually sits with its right leg in front.",
    setup: Setup {
      pattern: Pattern(:stockinette),
      mistakes: [Mistake { flaw: :twisted, column: 2, row: 5 }],
    },
  },
  Exercise {
    title: "A break in the ribbing",
    brief: "A knit has crept into a column of purls. A hook that enters from the front always makes "
      + "a knit on the face you see, so to purl, go in from the rear.",
    tip: "For a purl, lay the strand in front of the loop, and draw it away from you.",
    setup: Setup {
      pattern: Pattern(:rib),
      mistakes: [Mistake { flaw: :reversed, column: 7, row: 6 }],
    },
  },
  Exercise {
    title: "Turning for garter",
    brief: "A garter column goes knit, purl, knit, purl. This time the hook enters only from the "
      + "front, so make each purl by turning the work and knitting it on the other face. Turning "
      + "takes the hook to the rear, so put it in again from the front before you pull.",
    tip: "Many knitters find it easier to turn the work for each purl than to reach round behind it.",
    setup: Setup {
      pattern: Pattern(:garter),
      mistakes: [Mistake { flaw: :dropped, column: 3, row: 4 }],
      is_front_only: true,
    },
  },
  Exercise {
    title: "Two runaways",
    brief: "Two loops are loose, and you have one hook. Each tug on the fabric sends a loose loop "
      + "down another row, so pin one before you mend the other.",
    tip: "Keep a few locking markers in your bag. A pinned loop will wait as long as you like.",
    setup: Setup {
      pattern: Pattern(:rib),
      mistakes: [
        Mistake { flaw: :dropped, column: 2, row: 4 },
        Mistake { flaw: :dropped, column: 7, row: 6 },
      ],
    },
  },
  Exercise {
    title: "From the wrong side",
    brief: "One stitch breaks the checkerboard, and the wrong side is facing you. The chart still "
      + "shows the right side, so its dots are your Vs, and its left is your right.",
    tip: "In seed stitch, look for three alike in a line. The middle one is the mistake.",
    setup: Setup {
      pattern: Pattern(:seed),
      mistakes: [Mistake { flaw: :reversed, column: 5, row: 5 }],
      facing: :wrong,
    },
  },
  Exercise {
    title: "The heirloom gansey",
    brief: "This diamond has one dropped stitch, one twisted and one reversed. Find all three, and "
      + "follow the chart row by row as you rebuild each column.",
    tip: "Secure whatever is loose first. Then mend one column at a time, with the chart beside you.",
    setup: Setup {
      pattern: Pattern(:diamond),
      mistakes: [
        Mistake { flaw: :dropped, column: 7, row: 3 },
        Mistake { flaw: :twisted, column: 4, row: 5 },
        Mistake { flaw: :reversed, column: 2, row: 6 },
      ],
    },
  },
]

expect all.size == count
