// Turns pairs of points into single points. Where three decks meet, pairs form a chain, and the
// point of the earliest deck stands for all of it.
part joining_rules

import ./assemblies
import ./decks { Deck }
import ./geometry { Point }
import ./ids { Item }
import ./rigid
import ./seams { End, Link, Mate, Refusal, Seam }

pub data Joining {
  // Each point that's left out, with the point that takes its place.
  joins: Map<Item, Item>,
  seams: List<Seam>,
}

pub fn join(models: [Deck], mates: [Mate], tolerance: F64) -> Joining {
  // Points are joined only on declared mating faces.
  claim if succeeds {
    every dropped, kept in result.joins {
      is_mated(models, mates, dropped) and is_mated(models, mates, kept)
    }
  }

  // The point that takes another's place is from an earlier deck, and is still there.
  claim if succeeds {
    every dropped, kept in result.joins { kept.deck < dropped.deck and not result.joins.has(kept) }
  }

  // Each mate has a seam, which links just the coincident points of its own two faces.
  claim if succeeds { are_seams_of(result.seams, models, mates, tolerance) }

  // The two points of each link become one.
  claim if succeeds { joins_each(result.joins, all_links(result.seams)) }

  // Two points only become one if a chain of links leads from one to the other.
  claim if succeeds { follows_links(result.joins, all_links(result.seams)) }

  // However long that chain is, no point moves farther than the tolerance, or changes its meaning.
  claim if succeeds {
    are_replaceable(result.joins, all_links(result.seams), tolerance)
  }

  // No two points of one deck become one.
  claim if succeeds { keeps_decks_apart(result.joins) }

  // No component of a point becomes dependent in two decks' rigid elements.
  claim if succeeds { rigid.are_compatible(models, result.joins) }

  claim if succeeds { assemblies.are_sound(result.joins, models) }

  var found = List<Seam>(), links = List<Link>()
  for mate in mates {
    invariant identical(links, all_links(found))
    invariant every link in links {
      is_mated(models, mates, link.left.item()) and is_mated(models, mates, link.right.item())
    }

    seam = seams.find(models, mate, tolerance)
    links.extend(seam.links)
    found.push(seam)
  }

  joins = merge(models, links, tolerance)
  rigid.check_compatible(models, joins)
  Joining { joins, seams: found }
}

fn merge(models: [Deck], links: [Link], tolerance: F64) -> Map<Item, Item> {
  claim if succeeds {
    every dropped, kept in result { is_linked(links, dropped) and is_linked(links, kept) }
  }

  claim if succeeds {
    every dropped, kept in result { kept.deck < dropped.deck and not result.has(kept) }
  }

  claim if succeeds { joins_each(result, links) }
  claim if succeeds { follows_links(result, links) }
  claim if succeeds { are_replaceable(result, links, tolerance) }
  claim if succeeds { keeps_decks_apart(result) }

  var ends = Map<Item, End>(), parents = Map<Item, Item>()
  for at, link in links {
    invariant leads_to_earlier_decks(parents)
    invariant follows_links(parents, links)
    invariant every item, end in ends {
      end.item() == item and seams.is_among(all_ends(links), end)
    }

    invariant every done in links[..at] {
      root_of(parents, done.left.item()) == root_of(parents, done.right.item())
    }

    invariant every child, parent in parents {
      is_linked(links, child) and is_linked(links, parent)
    }

    ends[link.left.item()] = link.left
    ends[link.right.item()] = link.right
    a = root(parents, link.left.item())
    b = root(parents, link.right.item())
    if a == b { continue }
    if a.deck == b.deck { fail collapsed(models, ends[a], ends[b]) }

    // Points that had one root still do.
    spec before = parents
    if a.deck < b.deck { parents[b] = a } else { parents[a] = b }
    spec child = if a.deck < b.deck { b } else { a }
    prove every done in links[..=at] {
      root_of(parents, done.left.item()) == root_of(parents, done.right.item())
    } by {
      root_after_linking(before, parents, child, done.left.item())
      root_after_linking(before, parents, child, done.right.item())
    }
  }

  // `members` has the point that each deck has given up to each kept point.
  var joins = Map<Item, Item>(), members = Map<(Item, Size), Item>()
  for at, dropped in parents.keys() {
    invariant every done in parents.keys()[..at] { joins.has(done) }
    invariant every child, kept in joins { kept == root_of(parents, child) }
    invariant every child, kept in joins { members.get((kept, child.deck)) == child }
    invariant follows_links(joins, links)
    invariant are_replaceable(joins, links, tolerance)
    invariant every child, kept in joins {
      parents.has(child)
        and not parents.has(kept)
        and kept.deck < child.deck
        and is_linked(links, kept)
    }

    kept = root(parents, dropped)
    if members.get((kept, dropped.deck)) is some(other) {
      fail collapsed(models, ends[other], ends[dropped])
    }

    check_replaceable(models, ends[dropped], ends[kept], tolerance)
    members[(kept, dropped.deck)] = dropped
    joins[dropped] = kept
  }

  joins
}

spec fn leads_to_earlier_decks(parents: Map<Item, Item>) -> Bool {
  every child, parent in parents { parent.deck < child.deck }
}

spec fn root_of(parents: Map<Item, Item>, item: Item) -> Item {
  decreases item.deck

  if parents.get(item) is some(parent) and parent.deck < item.deck {
    root_of(parents, parent)
  } else {
    item
  }
}

// Giving one root another as its parent moves just the points that led to it.
proof fn root_after_linking(
  before: Map<Item, Item>,
  after: Map<Item, Item>,
  child: Item,
  item: Item,
) {
  require leads_to_earlier_decks(after), not before.has(child)
  require after.get(child) is some(parent) and not after.has(parent)
  require every other: Item { other == child or after.get(other) == before.get(other) }
  decreases item.deck
  claim root_of(after, item)
    == if root_of(before, item) == child { after[child] } else { root_of(before, item) }

  if before.get(item) is some(parent) { root_after_linking(before, after, child, parent) }
}

fn root(parents: Map<Item, Item>, item: Item) -> Item {
  proved require leads_to_earlier_decks(parents)
  claim not parents.has(result)
  claim result == root_of(parents, item)
  claim every group: Set<Item> {
    if stays_in(group, parents) { group.has(result) == group.has(item) }
  }

  claim result == item
    or (result.deck < item.deck and any _, parent in parents { parent == result })

  var current = item
  while parents.get(current) is some(parent) { current = parent }
  current
}

// This would close a gap that the deck's own team left, or shrink an element to nothing.
fn collapsed(models: [Deck], a: End, b: End) -> Refusal {
  Refusal {
    message: "the mates would make one point of {a.point.id.describe()} and {b.label(models)}",
  }
}

// Every card that named the dropped point has to mean the same with the kept one.
fn check_replaceable(models: [Deck], dropped: End, kept: End, tolerance: F64) {
  claim succeeds == is_replaceable(dropped.point, kept.point, tolerance)

  systems_match = match (dropped.point.displacement, kept.point.displacement) {
    (some(a), some(b)) => a.matches(b, tolerance)
    (none, none) => true
    else => false
  }

  gap = seams.gap(dropped, kept)
  reason = if not (gap <= tolerance) {
    "a chain of mates would move it by {seams.show_length(gap)}, which is over the tolerance"
  } else if not systems_match {
    "their displacement coordinate systems (CD) differ"
  } else if not directions_agree(dropped.point, kept.point) {
    "their displacement directions (CD) differ by more than one degree"
  } else if dropped.point.fixed != kept.point.fixed {
    "their permanent constraints (PS) differ"
  } else {
    return
  }

  fail Refusal {
    message: "{dropped.label(models)} can't be joined to {kept.label(models)}: {reason}",
  }
}

const max_turn_degrees = 1.0

// Near the axis of a curved system, even a tiny move can turn a point's directions right around.
fn directions_agree(dropped: Point, kept: Point) -> Bool {
  (some(a), some(b)) = (dropped.displacement, kept.displacement) else return true
  (before, after) = (a.directions_at(dropped.position), b.directions_at(kept.position))
  [0, 1, 2].all(at => geometry.degrees_between(before[at], after[at]) <= max_turn_degrees)
}
