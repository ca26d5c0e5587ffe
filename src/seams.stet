// Pairs the coincident points of two faces that were declared to mate.
import ./decks { Deck }
import ./geometry
import ./grids { Point }
import ./ids { Id, Item }
import ./nearby { Tree }
import ./reading { Problem }
import ./refusals { Refusal }

// A face, by the position of its deck and its name there.
pub data Side { deck: Size, face: Text }
pub data Mate { left: Side, right: Side }

// One of a face's points.
pub data End { deck: Size, point: Point }
pub data Link { left: End, right: End }

pub data Seam { mate: Mate, links: List<Link>, left_over: LeftOver, right_over: LeftOver }

// A face's points that found no partner. A large face has many for each of its mates, so only the
// first few are named.
pub data LeftOver { count: Size, first: List<Id> }

const points_named = 10

// What's been worked out of each face so far, which its later mates use again.
pub type Survey { ends: Map<Side, List<End>>, trees: Map<Side, Tree> }

pub fn Survey.new() -> Survey { Survey { ends: Map(), trees: Map() } }

// What's kept is what would be worked out afresh.
pub spec fn Survey.is_of(self, models: [Deck]) -> Bool {
  (every side, ends in @ends {
    identical(ends[..], placed(models, side))
      and are_finite(ends)
      and every end in ends { is_on(models, side, end.item()) }
  }) and every side, tree in @trees { @ends.get(side) is some(ends) and is_tree_of(tree, ends) }
}

spec fn is_tree_of(tree: Tree, ends: [End]) -> Bool {
  tree.positions.size == ends.size
    and every at, end in ends { identical(tree.positions[at], end.point.position) }
}

spec fn are_finite(ends: [End]) -> Bool {
  every end in ends { end.point.position.is_finite() }
}

fn Survey.place(edit self, models: [Deck], side: Side) {
  if not @ends.has(side) { @ends[side] = ends_of(models, side) }
}

fn Survey.index(edit self, side: Side) {
  proved require @ends.has(side) and are_finite(@ends[side])

  if not @trees.has(side) {
    @trees[side] = Tree.new(@ends[side].map(end => end.point.position))
  }
}

pub fn Side.label(self, models: [Deck]) -> Text { "{models[@deck].name}:{@face}" }
pub fn End.item(self) -> Item { Item { deck: @deck, id: @point.id } }
pub fn End.label(self, models: [Deck]) -> Text { decks.label(models, @item()) }
pub fn gap(a: End, b: End) -> F64 { geometry.distance(a.point.position, b.point.position) }

pub spec fn is_on(models: [Deck], side: Side, item: Item) -> Bool {
  claim if result { decks.is_defined(models, item) and item.id.kind is :point }

  item.deck == side.deck
    and side.deck < models.size
    and models[side.deck].faces.get(side.face) is some(face)
    and face.has(item.id)
}

// A face's points, where their deck's cards place them.
pub spec fn placed(models: [Deck], side: Side) -> [End] {
  ends_of(models, side) catch _ { [] }
}

pub spec fn is_among(ends: [End], end: End) -> Bool {
  any other in ends { identical(other, end) }
}

// Each link is from a point of one face to a point of the other that's within the tolerance.
pub spec fn Seam.links_only_coincident(self, models: [Deck], tolerance: F64) -> Bool {
  every link in @links {
    is_among(placed(models, @mate.left), link.left)
      and is_among(placed(models, @mate.right), link.right)
      and gap(link.left, link.right) <= tolerance
  }
}

pub spec fn Seam.links_all_coincident(self, models: [Deck], tolerance: F64) -> Bool {
  links_all(@links, placed(models, @mate.left), placed(models, @mate.right), tolerance)
}

spec fn links_all(links: [Link], left: [End], right: [End], tolerance: F64) -> Bool {
  every a in left {
    every b in right {
      if geometry.coincide(a.point.position, b.point.position, tolerance) {
        any link in links {
          link.left.item() == a.item() and link.right.item() == b.item()
        }
      }
    }
  }
}

pub fn find(models: [Deck], mate: Mate, tolerance: F64, edit survey: Survey) -> Seam {
  proved require survey.is_of(models)
  claim survey.is_of(models)
  claim if succeeds {
    every link in result.links {
      is_on(models, mate.left, link.left.item()) and is_on(models, mate.right, link.right.item())
    }
  }

  claim if succeeds { result.mate == mate and result.links.size > 0 }
  claim if succeeds { result.links_only_coincident(models, tolerance) }
  claim if succeeds { result.links_all_coincident(models, tolerance) }

  was_left_mated = survey.ends.has(mate.left)
  survey.place(models, mate.left)
  survey.place(models, mate.right)
  survey.index(mate.right)

  // Going through a face once is quicker than making its tree, which pays off for later mates.
  should_search_left = was_left_mated and survey.ends[mate.left].size > survey.ends[mate.right].size
  if should_search_left { survey.index(mate.left) }

  left = survey.ends[mate.left]
  right = survey.ends[mate.right]
  candidates: List<Size> = if should_search_left {
    find_candidates(left, survey.trees[mate.left], right, tolerance)
  } else {
    List.filled_by(left.size, at => at)
  }

  pair(models, mate, left, candidates, right, survey.trees[mate.right], tolerance)
}

// Returns the indexes of the left face's points that may have a partner, in order.
fn find_candidates(left: [End], tree: Tree, right: [End], tolerance: F64) -> List<Size> {
  proved require is_tree_of(tree, left) and are_finite(left) and are_finite(right)
  claim has_all_near(result, left, right, tolerance)

  var found = Set<Size>()
  for done, end in right {
    invariant every at, a in left {
      every b in right[..done] {
        if geometry.coincide(a.point.position, b.point.position, tolerance) { found.has(at) }
      }
    }

    near = tree.within(end.point.position, tolerance)

    // The mate will be refused, and with a wide tolerance it would be slow to list them all.
    if near.size > 1 { return List.filled_by(left.size, at => at) }
    found.extend(near)
  }

  found.keys().sorted()
}

spec fn has_all_near(indexes: [Size], left: [End], right: [End], tolerance: F64) -> Bool {
  every at, a in left {
    every b in right {
      if geometry.coincide(a.point.position, b.point.position, tolerance) { indexes.has(at) }
    }
  }
}

fn pair(
  models: [Deck],
  mate: Mate,
  left: [End],
  candidates: [Size],
  right: [End],
  tree: Tree,
  tolerance: F64,
) -> Seam {
  proved require is_tree_of(tree, right) and are_finite(left)
  proved require has_all_near(candidates, left, right, tolerance)
  claim if succeeds { result.mate == mate and result.links.size > 0 }
  claim if succeeds { links_all(result.links, left, right, tolerance) }
  claim if succeeds {
    every link in result.links {
      is_among(left, link.left)
        and is_among(right, link.right)
        and gap(link.left, link.right) <= tolerance
    }
  }

  // Where there's a choice, the nearest point may well be the wrong one, so none is made.
  var links = List<Link>(), partners = Map<Size, Size>()
  for done, at in candidates {
    invariant every index in candidates[..done] {
      index < left.size and links_all(links, [left[index]], right, tolerance)
    }

    end = left[at]
    match tree.within(end.point.position, tolerance) {
      [] => {}
      [near] => {
        if partners.get(near) is some(rival) {
          fail ambiguous(models, right[near], left[rival], end)
        }

        partners[near] = at
        links.push(Link { left: end, right: right[near] })
      }
      [first, second, ..] => fail ambiguous(models, end, right[first], right[second])
    }
  }

  if links.is_empty() { fail apart(models, mate, left[0], right) }

  left_over = unpaired(left, Set.of(partners.values()))
  Seam { mate, links, left_over, right_over: unpaired(right, Set.of(partners.keys())) }
}

fn unpaired(ends: [End], paired: Set<Size>) -> LeftOver {
  var first = List<Id>()
  for at, end in ends {
    if first.size == points_named { break }
    if not paired.has(at) { first.push(end.point.id) }
  }

  LeftOver { count: ends.size - paired.size, first }
}

fn ends_of(models: [Deck], side: Side) -> List<End> {
  claim if succeeds {
    every end in result {
      is_on(models, side, end.item()) and end.point.position.is_finite()
    }
  }

  // None of the face's points is left out.
  claim every item: Item {
    if succeeds and is_on(models, side, item) {
      any end in result { end.item() == item }
    }
  }

  deck = models[side.deck]
  face = deck.faces.get(side.face) else panic("a mate names a face that its deck declares")
  points = grids.locate(deck, face.keys()) catch Problem(problem) {
    fail Refusal { message: "line {problem.line} of {deck.name}: {problem.message}" }
  }

  points.map(point => End { deck: side.deck, point })
}

fn ambiguous(models: [Deck], end: End, first: End, second: End) -> Refusal {
  both = "{first.point.id.describe()} and {second.label(models)}"
  Refusal { message: "{end.label(models)} is within the tolerance of both {both}" }
}

// One distance is usually enough to tell a tight tolerance from a wrong face or wrong units.
fn apart(models: [Deck], mate: Mate, sample: End, others: [End]) -> Refusal {
  nearest = others.min_by(other => gap(sample, other)) else panic("a face has at least one point")
  faces = "{mate.left.label(models)} and {mate.right.label(models)}"
  distance = geometry.show_length(gap(sample, nearest))
  example = "{sample.label(models)} is {distance} from {nearest.label(models)}"
  Refusal { message: "{faces} have no coincident points: {example}, the nearest" }
}
