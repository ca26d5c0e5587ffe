// A rigid element makes some components of its points depend on others. A solver rejects a
// component that's dependent twice, so joining mustn't bring that about.
import ./cards { Card, Field }
import ./decks { Deck }
import ./ids { Id, Item }
import ./joins { PointJoins }
import ./places
import ./refusals { Refusal }

// The element is in the point's own deck.
pub data Dependence { element: Id, point: Item, component: u8 }

pub fn check_compatible(models: [Deck], point_joins: PointJoins) {
  claim succeeds == are_compatible(models, point_joins)

  _ = by_kept_point(models, point_joins)
}

// Returns the last dependence of each component of a joined point that has any. It refuses a
// component that has them in two decks.
pub fn by_kept_point(models: [Deck], point_joins: PointJoins) -> Map<(Item, u8), Dependence> {
  claim succeeds == are_compatible(models, point_joins)
  claim if succeeds { are_by_kept_point(result, models, point_joins) }
  claim every point: Item, component: u8 {
    if succeeds
        and is_dependent(models, point, component)
        and (point_joins.survivors.has(point) or point_joins.survivors.values().has(point)) {
      result.has((point_joins.becomes(point), component))
    }
  }

  found = find_dependences(models, point_joins.all_joined())
  var dependences = Map<(Item, u8), Dependence>()
  for at, dependence in found {
    invariant are_by_kept_point(dependences, models, point_joins)
    invariant every done in found[..at] {
      dependences.get(done.key(point_joins)) is some(last) and last.point.deck == done.point.deck
    }

    key = dependence.key(point_joins)
    edit last = dependences.get_or_insert(key, dependence)

    // An overlap within one deck was there before, and is left to its team.
    if last.point.deck != dependence.point.deck {
      first = found.first_where(other => other.key(point_joins) == key)
        else panic("the last one has this key")
      fail overconstrained(models, dependence, first)
    }

    last = dependence
  }

  dependences
}

// Returns the point and the component that a dependence has in the joined deck.
fn Dependence.key(self, point_joins: PointJoins) -> (Item, u8) {
  (point_joins.survivor(@point), @component)
}

fn find_dependences(models: [Deck], points: Set<Item>) -> List<Dependence> {
  claim every found in result { is_dependent(models, found.point, found.component) }
  claim every point: Item, component: u8 {
    if points.has(point) and is_dependent(models, point, component) {
      is_listed(result, point, component)
    }
  }

  var dependences = List<Dependence>()
  for deck, model in models {
    spec earlier = dependences
    for at, card in model.cards {
      invariant earlier.is_prefix_of(dependences)
      invariant every done in model.cards[..at] { lists_all(dependences, deck, done, points) }

      if card.card_type.is_rigid() { dependences.extend(dependences_on(deck, card, points)) }
    }
  }

  dependences
}

fn dependences_on(deck: Size, card: Card, points: Set<Item>) -> List<Dependence> {
  proved require card.card_type.is_rigid()
  claim every found in result {
    found.point.deck == deck and makes_dependent(card, found.point.id, found.component)
  }

  claim lists_all(result, deck, card, points)

  (start, end) = dependent_fields(card)
  var dependences = List<Dependence>()
  for at in start..end {
    invariant every done: Int, listed: Id, component: u8 {
      if done < at
          and points.has(Item { deck, id: listed })
          and makes_dependent_at(card, done, listed, component) {
        is_listed(dependences, Item { deck, id: listed }, component)
      }
    }

    id = card.reference(at) else continue
    point = Item { deck, id }
    if not points.has(point) { continue }

    place = if card.card_type is :rbe2 {
      places.rbe2_components
    } else {
      places.rbe3_components(at)
    }

    components = card.components(place)
    dependences.extend(components.map(component => Dependence {
      element: card.id,
      point,
      component,
    }))
  }

  dependences
}

// Returns the start and the end of the fields whose points are dependent.
fn dependent_fields(card: Card) -> (Size, Size) {
  if card.card_type is :rbe2 { return (places.rbe2_first_dependent, card.fields.size) }

  um = card.fields.find_where(field => field is :value(text) and text.equals_no_case_ascii("UM"))
  if um is some(at) {
    (at, card.fields.size)
  } else {
    (places.rbe3_reference_point, places.rbe3_reference_point + 1)
  }
}

fn overconstrained(models: [Deck], a: Dependence, b: Dependence) -> Refusal {
  elements = [a, b]
    .map(found => "rigid {decks.label(models, Item { ..found.point, id: found.element })}")
    .join(" and ")
  reason = "component {Char(a.component)} would be dependent in both {elements}"
  refusals.cannot_join(models, a.point, b.point, reason)
}

// No component of a point of the joined deck is dependent in rigid elements of two decks.
pub spec fn are_compatible(models: [Deck], point_joins: PointJoins) -> Bool {
  every a: Item, b: Item, component: u8 {
    if is_dependent(models, a, component)
        and is_dependent(models, b, component)
        and point_joins.makes_one(a, b) {
      a.deck == b.deck
    }
  }
}

pub spec fn is_dependent(models: [Deck], point: Item, component: u8) -> Bool {
  point.deck < models.size
    and any card in models[point.deck].cards { makes_dependent(card, point.id, component) }
}

spec fn makes_dependent(card: Card, point: Id, component: u8) -> Bool {
  any at in 0..card.fields.size { makes_dependent_at(card, at, point, component) }
}

// After its own number, an RBE2 has GN, CM and then the dependent points. An RBE3 has a blank and
// then its dependent point, unless it has UM, which they follow instead. Each of an RBE3's has its
// components after it.
spec fn makes_dependent_at(card: Card, at: Int, point: Id, component: u8) -> Bool {
  card.fields.get(at) == Field.reference(point) and match card.card_type {
    :rbe2 => at >= 2 and has_component(card, 1, component)
    :rbe3 => has_component(card, at + 1, component)
      and if has_um_before(card, card.fields.size) { has_um_before(card, at) } else { at == 1 }
    else => false
  }
}

// A component is a digit.
spec fn has_component(card: Card, at: Int, component: u8) -> Bool {
  component is '1'..='6'
    and card.fields.get(at) is some(:value(digits))
    and digits.bytes.has(component)
}

spec fn has_um_before(card: Card, end: Int) -> Bool {
  any at in 0..end {
    card.fields.get(at) is some(:value(text)) and text.equals_no_case_ascii("UM")
  }
}

spec fn are_by_kept_point(
  dependences: Map<(Item, u8), Dependence>,
  models: [Deck],
  point_joins: PointJoins,
) -> Bool {
  every (kept, component), found in dependences {
    is_dependent(models, found.point, component) and point_joins.becomes(found.point) == kept
  }
}

spec fn is_listed(dependences: [Dependence], point: Item, component: u8) -> Bool {
  any found in dependences { found.point == point and found.component == component }
}

spec fn lists_all(dependences: [Dependence], deck: Size, card: Card, points: Set<Item>) -> Bool {
  every point: Item, component: u8 {
    if points.has(point) and point.deck == deck and makes_dependent(card, point.id, component) {
      is_listed(dependences, point, component)
    }
  }
}
