// An SPC or an SPC1 holds components of points. At a joined point, that may clash with what another
// deck does with the same components.
import ./cards { Card, Field }
import ./decks { Deck }
import ./ids { Item }
import ./numbers
import ./seams { Refusal }
import ./chains

// The set is in the point's own deck. A component is a digit, and a value is as it was written.
pub data Hold { set: Item, point: Item, component: u8, value: Text }

pub fn check_values(models: [Deck], points: Map<Item, Item>, sets: Map<Item, Item>) {
  claim succeeds == values_agree(models, points, sets)

  if sets.is_empty() { return }

  groups = find_holds(models, chains.all_joined(points)).group_by(hold => {
    (sets.get(hold.set) else hold.set, points.get(hold.point) else hold.point, hold.component)
  })

  for _, holds in groups {
    if find_conflict(holds) is some((a, b)) { fail conflicting(models, a, b) }
  }
}

// Once there are two decks' holds to compare with, every hold meets one of another deck's.
fn find_conflict(holds: [Hold]) -> (Hold, Hold)? {
  claim (result is none) == every a in holds {
    every b in holds { not conflict(a, b) }
  }

  first = try holds.first()
  second = try holds.first_where(hold => hold.point.deck != first.point.deck)
  for hold in holds {
    if conflict(hold, first) { return (hold, first) }
    if conflict(hold, second) { return (second, hold) }
  }

  none
}

fn conflict(a: Hold, b: Hold) -> Bool { a.point.deck != b.point.deck and a.amount() != b.amount() }

fn Hold.amount(self) -> numbers.Number? { numbers.parse(@value)?.as_real() }

fn conflicting(models: [Deck], a: Hold, b: Hold) -> Refusal {
  values = [a, b].map(hold => "{hold.value} in {decks.label(models, hold.set)}").join(", but ")
  seams.cannot_join(
    models,
    a.point,
    b.point,
    "component {Char(a.component)} has the SPC value {values}",
  )
}

fn find_holds(models: [Deck], points: Set<Item>) -> List<Hold> {
  claim every hold: Hold {
    result.has(hold) == (points.has(hold.point) and is_held(models, hold))
  }

  var holds = List<Hold>()
  for deck, model in models {
    for card in model.cards {
      if card.card_type is :spc | :spc1 { holds.extend(holds_on(deck, card, points)) }
    }
  }

  holds
}

fn holds_on(deck: Size, card: Card, points: Set<Item>) -> List<Hold> {
  proved require card.card_type is :spc | :spc1
  claim every hold: Hold {
    result.has(hold) == (points.has(hold.point) and gives(deck, card, hold))
  }

  set = Item { deck, id: card.id }
  var holds = List<Hold>()
  for at in 0..card.fields.size {
    id = card.reference(at) else continue
    point = Item { deck, id }
    if not points.has(point) { continue }

    components = card.components(if card.card_type is :spc { at + 1 } else { 0 })
    written = if card.card_type is :spc { card.value(at + 2) } else { "" }
    value = if written.is_empty() { "0." } else { written }
    holds.extend(components.map(component => Hold { set, point, component, value }))
  }

  holds
}

// No two decks hold one component of one point at different values in one set.
pub spec fn values_agree(models: [Deck], points: Map<Item, Item>, sets: Map<Item, Item>) -> Bool {
  every a: Hold, b: Hold {
    if is_held(models, a)
        and is_held(models, b)
        and a.point.deck != b.point.deck
        and a.component == b.component
        and (points.get(a.point) else a.point) == (points.get(b.point) else b.point)
        and (sets.get(a.set) else a.set) == (sets.get(b.set) else b.set) {
      a.amount() == b.amount()
    }
  }
}

spec fn is_held(models: [Deck], hold: Hold) -> Bool {
  deck = hold.point.deck
  deck < models.size and any card in models[deck].cards { gives(deck, card, hold) }
}

spec fn gives(deck: Size, card: Card, hold: Hold) -> Bool {
  any at in 0..card.fields.size { gives_at(deck, card, at, hold) }
}

// After its set, an SPC has G, C and D for each point, and an SPC1 has C and then its points.
spec fn gives_at(deck: Size, card: Card, at: Int, hold: Hold) -> Bool {
  digits = if card.card_type is :spc { text_at(card, at + 1) } else { text_at(card, 0) }
  value = if card.card_type is :spc { text_at(card, at + 2) } else { "" }
  card.card_type is :spc | :spc1
    and hold.set == Item { deck, id: card.id }
    and hold.point.deck == deck
    and card.fields.get(at) == Field.reference(hold.point.id)
    and hold.component is '1'..='6'
    and digits.bytes.has(hold.component)
    and hold.value == if value == "" { "0." } else { value }
}

spec fn text_at(card: Card, at: Int) -> Str {
  if card.fields.get(at) is some(:value(text)) { text } else { "" }
}
