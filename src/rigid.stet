// A rigid element makes some components of its listed points depend on its independent point. A
// solver rejects a component that's dependent twice, so joining mustn't bring that about.
import ./cards { Card, Field }
import ./decks { Deck }
import ./ids { Id, Item }

// No component of a point of the joined deck is dependent in rigid elements of two decks.
pub spec fn are_compatible(models: [Deck], joins: Map<Item, Item>) -> Bool {
  every a: Item, b: Item, component: u8 {
    if is_dependent(models, a, component)
        and is_dependent(models, b, component)
        and (joins.get(a) else a) == (joins.get(b) else b) {
      a.deck == b.deck
    }
  }
}

spec fn is_dependent(models: [Deck], point: Item, component: u8) -> Bool {
  point.deck < models.size
    and any card in models[point.deck].cards { makes_dependent(card, point.id, component) }
}

// After its own number, an RBE2 has GN, CM and then the dependent points. A component is a digit.
spec fn makes_dependent(card: Card, point: Id, component: u8) -> Bool {
  card.card_type is :rbe2
    and component is '1'..='6'
    and card.fields.get(1) is some(:value(digits))
    and digits.bytes.has(component)
    and any at in 2..card.fields.size { card.fields[at] == Field.reference(point) }
}
