// Runs the command on gaps that are at or just over the tolerance, wherever it's compared with one.
// Lengths are whole numbers of a tiny decimal unit, so each gap is known exactly.
import random
import server/scenarios { run_command, write_file }
import ../main
import ../typist { pick }

type Spot = [Int; 3]

// Where the gap is: between two points, the ends of a chain, or two displacement systems.
type Gap = points | chain | axes | centers

// Each has a whole length. The last two aren't square to the z axis.
const directions: List<(Spot, Int)> = [
  ([1, 0, 0], 1),
  ([0, -1, 0], 1),
  ([3, 4, 0], 5),
  ([-1, 2, 2], 3),
  ([2, 3, -6], 7),
]

// The tolerance is this many steps in the gap's direction, so a millionth of it is ten.
const steps = 10_000_000

fn stepped(from: Spot, direction: Spot, count: Int) -> Spot {
  [from[0] + count * direction[0], from[1] + count * direction[1], from[2] + count * direction[2]]
}

fn fields(spot: Spot, unit: Str) -> Text { spot.map(part => "{part}.{unit}").join(",") }

// Returns a deck whose point is at `spot`, or else whose point's displacement system is.
fn deck(gap: Gap, spot: Spot, far_off: Spot, unit: Str) -> Text {
  if gap is :points | :chain { return "$FACE f 1\nGRID,1,,{fields(spot, unit)}\n" }

  (above, beside) = (stepped(spot, [0, 0, 1], 100 * steps), stepped(spot, [1, 0, 0], 100 * steps))
  """
    $FACE f 1
    GRID,1,,{fields(far_off, unit)},5
    {if gap is :axes { "CORD2C" } else { "CORD2S" }},5,,{fields(spot, unit)},{fields(above, unit)}
    ,{fields(beside, unit)}
    """
}

test "a gap may exceed the tolerance by a millionth of it, and no more" (seed: u64) with scenarios {
  var rng = random.new(seed)
  gap = pick(edit rng, Gap.all)
  (direction, length) = pick(edit rng, directions[..if gap is :axes { 3 } else { 5 }])
  unit = pick<Text>(edit rng, ["e-11", "e-11", "e-8", "e-15"])
  excess = pick(edit rng, [0, 0, 9, 11])
  start = stepped([0, 0, 0], [1, -2, 3], rng.below(1_000_000) * steps)
  far_off = stepped(start, [1, 0, 0], 10_000 * steps)

  scenarios.run(main.main, autostart: false, () => {
    for (name, count) in [("a", 0), ("b", steps / 2), ("c", steps + excess)] {
      write_file(name, deck(gap, stepped(start, direction, count), far_off, unit))
    }

    mates = if gap is :chain { "--mate a:f=b:f --mate b:f=c:f" } else { "--mate a:f=c:f" }
    ended = run_command("a b c {mates} -t {length * steps}{unit} -o out -m map")
    if excess <= 10 {
      expect ended.exit_code == 0
    } else {
      expect ended.exit_code == 1 and ended.stderr.contains(match gap {
        :points => "no coincident points"
        :chain => "over the tolerance"
        :axes | :centers => "(CD) differ"
      })
    }
  })
}
