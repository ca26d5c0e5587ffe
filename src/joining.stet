// Turns pairs of points into single points. Where three decks meet, pairs form a chain, and the
// point of the earliest deck stands for all of it.
import ./decks { Deck }
import ./ids { Item }
import ./seams { End, Link, Mate, Refusal, Seam }

pub data Joining {
  // Each point that's left out, with the point that takes its place.
  joins: Map<Item, Item>,
  seams: List<Seam>,
}

pub fn join(models: [Deck], mates: [Mate], tolerance: F64) -> Joining {
  // Points are joined only on declared mating faces.
  claim if succeeds {
    every dropped, kept in result.joins {
      is_mated(models, mates, dropped) and is_mated(models, mates, kept)
    }
  }

  // The point that takes another's place is from an earlier deck, and is still there.
  claim if succeeds {
    every dropped, kept in result.joins { kept.deck < dropped.deck and not result.joins.has(kept) }
  }

  var found = List<Seam>(), links = List<Link>()
  for mate in mates {
    invariant every link in links {
      is_mated(models, mates, link.left.item()) and is_mated(models, mates, link.right.item())
    }

    seam = seams.find(models, mate, tolerance)
    links.extend(seam.links)
    found.push(seam)
  }

  Joining { joins: merge(models, links, tolerance), seams: found }
}

spec fn is_mated(models: [Deck], mates: [Mate], item: Item) -> Bool {
  any mate in mates {
    seams.is_on(models, mate.left, item) or seams.is_on(models, mate.right, item)
  }
}

spec fn is_linked(links: [Link], item: Item) -> Bool {
  any link in links { link.left.item() == item or link.right.item() == item }
}

fn merge(models: [Deck], links: [Link], tolerance: F64) -> Map<Item, Item> {
  claim if succeeds {
    every dropped, kept in result { is_linked(links, dropped) and is_linked(links, kept) }
  }

  claim if succeeds {
    every dropped, kept in result { kept.deck < dropped.deck and not result.has(kept) }
  }

  var ends = Map<Item, End>(), parents = Map<Item, Item>()
  for link in links {
    invariant leads_to_earlier_decks(parents)
    invariant every child, parent in parents {
      is_linked(links, child) and is_linked(links, parent)
    }

    ends[link.left.item()] = link.left
    ends[link.right.item()] = link.right
    a = root(parents, link.left.item())
    b = root(parents, link.right.item())
    if a == b { continue }
    if a.deck == b.deck { fail collapsed(models, ends[a], ends[b]) }
    if a.deck < b.deck { parents[b] = a } else { parents[a] = b }
  }

  // `members` has the point that each deck has given up to each kept point.
  var joins = Map<Item, Item>(), members = Map<(Item, Size), Item>()
  for dropped in parents.keys() {
    invariant every child, kept in joins {
      parents.has(child)
        and not parents.has(kept)
        and kept.deck < child.deck
        and is_linked(links, kept)
    }

    kept = root(parents, dropped)
    if members.get((kept, dropped.deck)) is some(other) {
      fail collapsed(models, ends[other], ends[dropped])
    }

    check_replaceable(models, ends[dropped], ends[kept], tolerance)
    members[(kept, dropped.deck)] = dropped
    joins[dropped] = kept
  }

  joins
}

spec fn leads_to_earlier_decks(parents: Map<Item, Item>) -> Bool {
  every child, parent in parents { parent.deck < child.deck }
}

fn root(parents: Map<Item, Item>, item: Item) -> Item {
  proved require leads_to_earlier_decks(parents)
  claim not parents.has(result)
  claim result == item
    or (result.deck < item.deck and any _, parent in parents { parent == result })

  var current = item
  while parents.get(current) is some(parent) { current = parent }
  current
}

// This would close a gap that the deck's own team left, or shrink an element to nothing.
fn collapsed(models: [Deck], a: End, b: End) -> Refusal {
  Refusal {
    message: "the mates would make one point of {a.point.id.describe()} and {b.label(models)}",
  }
}

// Every card that named the dropped point has to mean the same with the kept one.
fn check_replaceable(models: [Deck], dropped: End, kept: End, tolerance: F64) {
  has_same_directions = match (dropped.point.displacement, kept.point.displacement) {
    (some(a), some(b)) => a.has_directions_of(b, tolerance)
    (none, none) => true
    else => false
  }

  gap = seams.gap(dropped, kept)
  reason = if not (gap <= tolerance) {
    "a chain of mates would move it by {seams.show_length(gap)}, which is over the tolerance"
  } else if not has_same_directions {
    "their displacement coordinate systems (CD) differ"
  } else if dropped.point.fixed != kept.point.fixed {
    "their permanent constraints (PS) differ"
  } else {
    return
  }

  fail Refusal {
    message: "{dropped.label(models)} can't be joined to {kept.label(models)}: {reason}",
  }
}
