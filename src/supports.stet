// An SPC or an SPC1 holds components of points. At a joined point, that may clash with what another
// deck does with the same components.
import ./cards { Card, Field }
import ./decks { Deck }
import ./ids { Item }
import ./joins { PointJoins, SetJoins }
import ./numbers
import ./places
import ./refusals { Refusal }
import ./rigid { Dependence }

// The set is in the point's own deck. A component is a digit, and a value is as it was written.
pub data Hold { set: Item, point: Item, component: u8, value: Text }

// One deck holds a component that another's rigid element makes dependent.
pub data Clash { hold: Hold, dependence: Dependence }

pub fn check_values(models: [Deck], point_joins: PointJoins, set_joins: SetJoins) {
  claim succeeds == values_agree(models, point_joins, set_joins)

  if set_joins.is_empty() { return }

  holds = find_holds(models, point_joins.all_joined())
  groups = holds.group_by(hold => hold.key(point_joins, set_joins))
  prove every hold in holds {
    groups.get(hold.key(point_joins, set_joins)) is some(group) and group.has(hold)
  }

  for _, group in groups {
    if find_conflict(group) is some((a, b)) {
      prove holds.has(a)
        and holds.has(b)
        and a.key(point_joins, set_joins) == b.key(point_joins, set_joins)
      prove is_held(models, a) and is_held(models, b)
      fail conflicting(models, a, b)
    }
  }

  prove every a in holds {
    every b in holds {
      a.key(point_joins, set_joins) != b.key(point_joins, set_joins) or not conflict(a, b)
    }
  }
}

// Returns the set, the point and the component that a hold has in the joined deck.
fn Hold.key(self, point_joins: PointJoins, set_joins: SetJoins) -> (Item, Item, u8) {
  (set_joins.survivor(@set), point_joins.survivor(@point), @component)
}

// Once there are two decks' holds to compare with, every hold meets one of another deck's.
fn find_conflict(holds: [Hold]) -> (Hold, Hold)? {
  claim if result is some((a, b)) { holds.has(a) and holds.has(b) and conflict(a, b) }
  claim (result is none) == every a in holds {
    every b in holds { not conflict(a, b) }
  }

  first = try holds.first()
  second = try holds.first_where(hold => hold.point.deck != first.point.deck)
  for hold in holds {
    if conflict(hold, first) { return (hold, first) }
    if conflict(hold, second) { return (second, hold) }
  }

  none
}

fn conflict(a: Hold, b: Hold) -> Bool {
  a.point.deck != b.point.deck and amount(a.value) != amount(b.value)
}

fn amount(value: Str) -> numbers.Number? { numbers.parse(value)?.as_real() }

fn conflicting(models: [Deck], a: Hold, b: Hold) -> Refusal {
  values = [a, b].map(hold => "{hold.value} in {decks.label(models, hold.set)}").join(", but ")
  refusals.cannot_join(
    models,
    a.point,
    b.point,
    "component {Char(a.component)} has the SPC value {values}",
  )
}

// Refuses a clash in a joined set, and returns the rest, since nobody may ever select their sets.
pub fn check_dependence(
  models: [Deck],
  point_joins: PointJoins,
  set_joins: SetJoins,
) -> List<Clash> {
  proved require rigid.are_compatible(models, point_joins)
  claim succeeds == joined_sets_avoid_dependents(models, point_joins, set_joins)
  claim if succeeds { lists_clashes(result, models, point_joins) }

  clashes = find_clashes(models, point_joins)
  joined_sets = set_joins.all_joined()
  if clashes.first_where(clash => joined_sets.has(clash.hold.set)) is some(clash) {
    fail Refusal { message: clash.describe(models) }
  }

  clashes
}

fn find_clashes(models: [Deck], point_joins: PointJoins) -> List<Clash> {
  // So any one of a component's dependences tells which deck they're all from.
  proved require rigid.are_compatible(models, point_joins)
  claim succeeds and lists_clashes(result, models, point_joins)

  if not models.any(model => model.cards.any(card => card.card_type.is_rigid())) { return [] }

  holds = find_holds(models, point_joins.all_joined())
  if holds.is_empty() { return [] }

  dependences = rigid.by_kept_point(models, point_joins)
  var clashes = List<Clash>()
  for at, hold in holds {
    invariant every clash in clashes { is_clashing(models, point_joins, clash.hold) }
    invariant every done in holds[..at] {
      if is_clashing(models, point_joins, done) {
        any clash in clashes { clash.hold == done }
      }
    }

    dependence = dependences.get((point_joins.survivor(hold.point), hold.component)) else continue
    if dependence.point.deck != hold.point.deck { clashes.push(Clash { hold, dependence }) }
  }

  clashes
}

pub fn Clash.describe(self, models: [Deck]) -> Text {
  set = decks.label(models, @hold.set)
  held = "component {Char(@hold.component)} of {@hold.point.id.describe()}"
  other = decks.label(models, @dependence.point)
  element = @dependence.element.describe()
  "{set} holds {held}, which is joined to {other}, where it's dependent in rigid {element}"
}

fn find_holds(models: [Deck], points: Set<Item>) -> List<Hold> {
  claim every hold: Hold {
    result.has(hold) == (points.has(hold.point) and is_held(models, hold))
  }

  var holds = List<Hold>()
  for deck, model in models {
    spec earlier = holds
    for at, card in model.cards {
      invariant every hold: Hold {
        holds.has(hold)
          == (earlier.has(hold)
            or (points.has(hold.point)
              and any done in 0..at { gives(deck, model.cards[done], hold) }))
      }

      if card.card_type is :spc | :spc1 { holds.extend(holds_on(deck, card, points)) }
    }
  }

  holds
}

fn holds_on(deck: Size, card: Card, points: Set<Item>) -> List<Hold> {
  proved require card.card_type is :spc | :spc1
  claim every hold: Hold {
    result.has(hold) == (points.has(hold.point) and gives(deck, card, hold))
  }

  set = Item { deck, id: card.id }
  var holds = List<Hold>()
  for at in 0..card.fields.size {
    invariant every hold in holds { points.has(hold.point) and gives(deck, card, hold) }
    invariant every hold: Hold, done: Int {
      if done < at and points.has(hold.point) and gives_at(deck, card, done, hold) {
        holds.has(hold)
      }
    }

    id = card.reference(at) else continue
    point = Item { deck, id }
    if not points.has(point) { continue }

    is_spc = card.card_type is :spc
    components =
      card.components(if is_spc { places.spc_components(at) } else { places.spc1_components })
    written = if is_spc { card.value(places.spc_value(at)) } else { "" }
    value = if written.is_empty() { "0." } else { written }
    holds.extend(components.map(component => Hold { set, point, component, value }))
  }

  holds
}

// No two decks hold one component of one point at different values in one set.
pub spec fn values_agree(models: [Deck], point_joins: PointJoins, set_joins: SetJoins) -> Bool {
  every a: Hold, b: Hold {
    if is_held(models, a)
        and is_held(models, b)
        and a.point.deck != b.point.deck
        and a.component == b.component
        and point_joins.makes_one(a.point, b.point)
        and set_joins.makes_one(a.set, b.set) {
      amount(a.value) == amount(b.value)
    }
  }
}

pub spec fn joined_sets_avoid_dependents(
  models: [Deck],
  point_joins: PointJoins,
  set_joins: SetJoins,
) -> Bool {
  every hold: Hold {
    if is_clashing(models, point_joins, hold) {
      every joined, kept in set_joins.survivors { hold.set != joined and hold.set != kept }
    }
  }
}

spec fn lists_clashes(clashes: [Clash], models: [Deck], point_joins: PointJoins) -> Bool {
  (every clash in clashes { is_clashing(models, point_joins, clash.hold) }) and every hold: Hold {
    if is_clashing(models, point_joins, hold) {
      any clash in clashes { clash.hold == hold }
    }
  }
}

spec fn is_clashing(models: [Deck], point_joins: PointJoins, hold: Hold) -> Bool {
  is_held(models, hold) and any other: Item {
    other.deck != hold.point.deck
      and point_joins.makes_one(other, hold.point)
      and rigid.is_dependent(models, other, hold.component)
  }
}

spec fn is_held(models: [Deck], hold: Hold) -> Bool {
  deck = hold.point.deck
  deck < models.size and any card in models[deck].cards { gives(deck, card, hold) }
}

spec fn gives(deck: Size, card: Card, hold: Hold) -> Bool {
  any at in 0..card.fields.size { gives_at(deck, card, at, hold) }
}

// After its set, an SPC has G, C and D for each point, and an SPC1 has C and then its points.
spec fn gives_at(deck: Size, card: Card, at: Int, hold: Hold) -> Bool {
  digits = if card.card_type is :spc { text_at(card, at + 1) } else { text_at(card, 0) }
  value = if card.card_type is :spc { text_at(card, at + 2) } else { "" }
  card.card_type is :spc | :spc1
    and hold.set == Item { deck, id: card.id }
    and hold.point.deck == deck
    and card.fields.get(at) == Field.reference(hold.point.id)
    and hold.component is '1'..='6'
    and digits.bytes.has(hold.component)
    and hold.value == if value == "" { "0." } else { value }
}

spec fn text_at(card: Card, at: Int) -> Str {
  if card.fields.get(at) is some(:value(text)) { text } else { "" }
}
