// The terms that the claims on joining are written in.
part of joining

spec fn is_mated(models: [Deck], mates: [Mate], item: Item) -> Bool {
  any mate in mates {
    seams.is_on(models, mate.left, item) or seams.is_on(models, mate.right, item)
  }
}

spec fn are_seams_of(found: [Seam], models: [Deck], mates: [Mate], tolerance: F64) -> Bool {
  found.size == mates.size and every at, seam in found {
    seam.mate == mates[at]
      and seam.links.size > 0
      and seam.links_only_coincident(models, tolerance)
      and seam.links_all_coincident(models, tolerance)
  }
}

spec fn all_links(found: [Seam]) -> [Link] { found.flat_map(seam => seam.links) }

spec fn pairs_of(links: [Link]) -> [Pair] {
  links.map(link => Pair { left: link.left.item(), right: link.right.item() })
}

spec fn are_replaceable(point_joins: PointJoins, links: [Link], tolerance: F64) -> Bool {
  every dropped, kept in point_joins.survivors {
    any a in all_ends(links) {
      any b in all_ends(links) {
        a.item() == dropped and b.item() == kept and is_replaceable(a.point, b.point, tolerance)
      }
    }
  }
}

spec fn all_ends(links: [Link]) -> [End] {
  claim every link in links {
    seams.is_among(result, link.left) and seams.is_among(result, link.right)
  }

  links.map(link => link.left) + links.map(link => link.right)
}

spec fn is_replaceable(dropped: Point, kept: Point, tolerance: F64) -> Bool {
  geometry.distance(dropped.position, kept.position) <= tolerance
    and dropped.fixed == kept.fixed
    and (dropped.displacement is none) == (kept.displacement is none)
    and if dropped.displacement is some(a) and kept.displacement is some(b) {
      (before, after) = (a.directions_at(dropped.position), b.directions_at(kept.position))
      a.matches(b, tolerance)
        and every at in 0..3 { geometry.degrees_between(before[at], after[at]) <= 1.0 }
    }
}

spec fn is_linked(links: [Link], item: Item) -> Bool {
  any link in links { link.left.item() == item or link.right.item() == item }
}
