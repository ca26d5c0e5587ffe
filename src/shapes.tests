// Draws an element, moves some of its points by joining them, and works out in whole numbers what
// that does to its shape. The decks give those numbers in decimal units, which floats can't hold.
import random { Rng }
import ./decks { Deck }
import ./joining
import ./refusals { Refusal }
import ./seams { Mate, Side }
import ./typist { pick }

type Spot = [Int; 3]

// Each edge is a pair of the card's points. `rest` is the fields after those.
data Element { name: Text, edges: Text, midsides: Size = 0, rest: Text = "" }

const elements: List<Element> = [
  Element { name: "CROD", edges: "12" },
  Element { name: "CBAR", edges: "12", rest: ",0.,0.,1." },
  Element { name: "CBEAM", edges: "12", rest: ",0.,0.,1." },
  Element { name: "CBUSH", edges: "12", rest: ",0.,0.,1." },
  Element { name: "CTRIA3", edges: "12 23 31" },
  Element { name: "CQUAD4", edges: "12 23 34 41" },
  Element { name: "CTETRA", edges: "12 23 31 14 24 34", midsides: 6 },
  Element { name: "CPENTA", edges: "12 23 31 14 25 36 45 56 64", midsides: 9 },
  Element { name: "CHEXA", edges: "12 23 34 41 15 26 37 48 56 67 78 85", midsides: 12 },
]

fn Element.corners(self) -> Size { Set.of(@edges.replace(" ", "").bytes).size }

fn minus(a: Spot, b: Spot) -> Spot { [a[0] - b[0], a[1] - b[1], a[2] - b[2]] }
fn dot(a: Spot, b: Spot) -> Int { a[0] * b[0] + a[1] * b[1] + a[2] * b[2] }

fn cross(a: Spot, b: Spot) -> Spot {
  [a[1] * b[2] - a[2] * b[1], a[2] * b[0] - a[0] * b[2], a[0] * b[1] - a[1] * b[0]]
}

// Returns the vector, the area or the volume that the edges span at a corner.
fn Element.span(self, spots: [Spot], corner: Size) -> Spot {
  edges = @edges.words().filter_map(edge => {
    (a, b) = (Int(edge[0] - '1'), Int(edge[1] - '1'))
    if corner == a or corner == b { minus(spots[a + b - corner], spots[corner]) } else { none }
  })

  match edges {
    [a] => a
    [a, b] => cross(a, b)
    else => [dot(edges[0], cross(edges[1], edges[2])), 0, 0]
  }
}

// Returns what each corner spanned, unless that was nothing, and what it spans now.
fn Element.spans(self, before: [Spot], after: [Spot]) -> List<(Spot, Spot)> {
  List
    .filled_by(@corners(), corner => (@span(before, corner), @span(after, corner)))
    .filter(((was, _)) => was != [0, 0, 0])
}

fn Element.is_spoiled(self, was: Spot, now: Spot) -> Bool {
  cosine = F64(dot(was, now)) / (F64(dot(was, was)) * F64(dot(now, now))).sqrt()
  4 * dot(minus(now, was), minus(now, was)) > dot(was, was)
    or (@name == "CBUSH" and cosine < F64(1).to_radians().cos())
}

fn Element.card(self, count: Size) -> Text {
  fields = ["7", "1"] + List.filled_by(count, at => "{at + 1}")
  "{@name},{fields.chunks(8).map(row => row.join(",")).join("\n,")}{@rest}"
}

// Each point is a face by itself, so that any of them can be joined, however close the others are.
fn deck(name: Str, spots: [Spot], unit: Str, cards: Str = "") -> Deck {
  var text = ""
  for at, spot in spots {
    text.add("$FACE f{at} {at + 1}\n")
    text.add("GRID,{at + 1},,{spot.map(part => "{part}.{unit}").join(",")}\n")
  }

  decks.parse(name, text + cards)
}

fn mate(left: Size, right: Size, point: Size) -> Mate {
  Mate {
    left: Side { deck: left, face: "f{point}" },
    right: Side { deck: right, face: "f{point}" },
  }
}

// The steps are few, so that many corners are flat and many changes are exactly half.
fn draw_near(edit rng: Rng, center: Spot, step: Int) -> Spot {
  minus(center, [step * rng.between(-2, 2), step * rng.between(-2, 2), step * rng.between(-2, 2)])
}

test "an element's points are joined unless that would spoil its shape" (seed: u64) {
  var rng = random.new(seed)
  for element in elements {
    unit = pick<Text>(edit rng, ["-1", "-1", "-4", "+0", "-200", "+140"])
    center = pick<Spot>(edit rng, [[0, 0, 0], [12345, -678, 9]])
    step = pick(edit rng, [1, 3, 10, 50])
    count = element.corners() + pick<Size>(edit rng, [0, element.midsides])
    before = List.filled_by(count, _ => draw_near(edit rng, center, step))
    targets = before.map(spot => draw_near(edit rng, spot, 1))

    // A point moves if its mates lead to the first deck, even by way of the last.
    var after = copy before, mates = List<Mate>()
    share = pick(edit rng, [0.2, 0.5, 1.0])
    for at in 0..count {
      is_moved = rng.chance(share)
      is_chained = rng.chance(0.3)
      if is_chained { mates.push(mate(1, 2, at)) }
      if is_moved {
        mates.push(mate(if is_chained { 2 } else { 1 }, 0, at))
        after[at] = targets[at]
      }
    }

    models = [
      deck("first", targets, unit),
      deck("team", before, unit, "{element.card(count)}\nPBUSH,1"),
      deck("last", before.map(spot => draw_near(edit rng, spot, 1)), unit),
    ]

    spans = element.spans(before, after)
    is_spoiled = spans.any(((was, now)) => element.is_spoiled(was, now))
    _ = joining.join(models, mates, 1e150) catch Refusal(refusal) {
      expect is_spoiled and refusal.message.starts_with("{element.name} 7 of team: ")
      continue
    }

    // Whatever the limits are, nothing has collapsed or is inside out.
    expect spans.all(((was, now)) => dot(was, now) > 0)
    expect not is_spoiled
  }
}
