// Turns the pairs of points that mates find into single points.
part joining_rules

import ./assemblies
import ./chains { Collapsed, Pair }
import ./decks { Deck }
import ./geometry
import ./grids { Point }
import ./ids { Item }
import ./joins { PointJoins }
import ./moves
import ./refusals { Refusal }
import ./rigid
import ./seams { End, Link, Mate, Seam, Survey }

pub data Joining { joins: PointJoins, seams: List<Seam> }

pub fn join(models: [Deck], mates: [Mate], tolerance: F64) -> Joining {
  // Points are joined only on declared mating faces.
  claim if succeeds {
    every dropped, kept in result.joins.survivors {
      is_mated(models, mates, dropped) and is_mated(models, mates, kept)
    }
  }

  // The point that takes another's place is from an earlier deck, and is still there.
  claim if succeeds {
    every dropped, kept in result.joins.survivors {
      kept.deck < dropped.deck and not result.joins.survivors.has(kept)
    }
  }

  // Each mate has a seam, which links just the coincident points of its own two faces.
  claim if succeeds { are_seams_of(result.seams, models, mates, tolerance) }

  // The two points of each link become one.
  claim if succeeds {
    chains.joins_each(result.joins, pairs_of(all_links(result.seams)))
  }

  // Two points only become one if a chain of links leads from one to the other.
  claim if succeeds {
    chains.follows_pairs(result.joins.survivors, pairs_of(all_links(result.seams)))
  }

  // However long that chain is, no point moves farther than the tolerance, or changes its meaning.
  claim if succeeds {
    are_replaceable(result.joins, all_links(result.seams), tolerance)
  }

  // No two points of one deck become one.
  claim if succeeds { chains.keeps_decks_apart(result.joins) }

  // No component of a point becomes dependent in two decks' rigid elements.
  claim if succeeds { rigid.are_compatible(models, result.joins) }

  // The cards at the points that move have been checked against all the joins together.
  claim if succeeds {
    moves.check(models, result.joins, all_links(result.seams)) succeeds
  }

  claim if succeeds { assemblies.are_sound(result.joins, models) }

  var found = List<Seam>(), links = List<Link>(), survey = Survey.new()
  for mate in mates {
    invariant identical(links, all_links(found))
    invariant every link in links {
      is_mated(models, mates, link.left.item()) and is_mated(models, mates, link.right.item())
    }

    seam = seams.find(models, mate, tolerance, edit survey)
    links.extend(seam.links)
    found.push(seam)
  }

  point_joins = merge(models, links, tolerance)
  rigid.check_compatible(models, point_joins)
  moves.check(models, point_joins, links)
  Joining { joins: point_joins, seams: found }
}

fn merge(models: [Deck], links: [Link], tolerance: F64) -> PointJoins {
  claim if succeeds {
    every dropped, kept in result.survivors { is_linked(links, dropped) and is_linked(links, kept) }
  }

  claim if succeeds {
    every dropped, kept in result.survivors {
      kept.deck < dropped.deck and not result.survivors.has(kept)
    }
  }

  claim if succeeds { chains.joins_each(result, pairs_of(links)) }
  claim if succeeds { chains.follows_pairs(result.survivors, pairs_of(links)) }
  claim if succeeds { are_replaceable(result, links, tolerance) }
  claim if succeeds { chains.keeps_decks_apart(result) }

  var ends = Map<Item, End>()
  for link in links {
    invariant every item, end in ends {
      end.item() == item and seams.is_among(all_ends(links), end)
    }

    ends[link.left.item()] = link.left
    ends[link.right.item()] = link.right
  }

  pairs = links.map(link => Pair { left: link.left.item(), right: link.right.item() })
  chains.merge(pairs, (dropped, kept) => {
    check_replaceable(models, ends[dropped], ends[kept], tolerance)
  }) catch Collapsed(points) {
    fail collapsed(models, ends[points.a], ends[points.b])
  }
}

// This would close a gap that the deck's own team left, or shrink an element to nothing.
fn collapsed(models: [Deck], a: End, b: End) -> Refusal {
  Refusal {
    message: "the mates would make one point of {a.point.id.describe()} and {b.label(models)}",
  }
}

// Every card that named the dropped point has to mean the same with the kept one.
fn check_replaceable(models: [Deck], dropped: End, kept: End, tolerance: F64) {
  claim succeeds == is_replaceable(dropped.point, kept.point, tolerance)

  systems_match = match (dropped.point.displacement, kept.point.displacement) {
    (some(a), some(b)) => a.matches(b, tolerance)
    (none, none) => true
    else => false
  }

  gap = seams.gap(dropped, kept)
  reason = if not (gap <= tolerance) {
    "a chain of mates would move it by {geometry.show_length(gap)}, which is over the tolerance"
  } else if not systems_match {
    "their displacement coordinate systems (CD) differ"
  } else if not directions_agree(dropped.point, kept.point) {
    "their displacement directions (CD) differ by more than one degree"
  } else if dropped.point.fixed != kept.point.fixed {
    "their permanent constraints (PS) differ"
  } else {
    return
  }

  fail refusals.cannot_join(models, dropped.item(), kept.item(), reason)
}

// Near the axis of a curved system, even a tiny move can turn a point's directions right around.
fn directions_agree(dropped: Point, kept: Point) -> Bool {
  (some(a), some(b)) = (dropped.displacement, kept.displacement) else return true
  (before, after) = (a.directions_at(dropped.position), b.directions_at(kept.position))
  [0, 1, 2].all(at => geometry.are_aligned(before[at], after[at]))
}
