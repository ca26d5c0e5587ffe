// The terms that the claims on gravity are written in. None of them runs.
part of gravity

pub spec fn has_gravity(models: [Deck], set: Item) -> Bool {
  set.deck < models.size
    and any card in models[set.deck].cards { card.card_type is :grav and card.id == set.id }
}

spec fn is_in_deck_order(sets: [Item]) -> Bool {
  every at in 0..sets.size {
    every earlier in 0..at { sets[earlier].deck <= sets[at].deck }
  }
}

spec fn are_sources(sources: Map<Item, Item>, models: [Deck], set_joins: SetJoins) -> Bool {
  (every kept, source in sources {
    has_gravity(models, source) and set_joins.becomes(source) == kept
  })
    and every set: Item {
      if has_gravity(models, set) {
        sources.get(set_joins.becomes(set)) is some(source) and source.deck <= set.deck
      }
    }
}

// `earlier` has gravity, is from a deck before that of `set`, and becomes one set with it.
spec fn precedes(models: [Deck], set_joins: SetJoins, earlier: Item, set: Item) -> Bool {
  has_gravity(models, earlier) and earlier.deck < set.deck and set_joins.makes_one(earlier, set)
}

pub spec fn is_repeat(models: [Deck], set_joins: SetJoins, set: Item) -> Bool {
  has_gravity(models, set) and any earlier: Item { precedes(models, set_joins, earlier, set) }
}

// Each gravity that's left out is as good as the one that's written in its place.
pub spec fn repeats_agree(models: [Deck], set_joins: SetJoins) -> Bool {
  every set: Item, kept: Item {
    if has_gravity(models, set)
        and precedes(models, set_joins, kept, set)
        and not is_repeat(models, set_joins, kept) {
      agrees(models, set, kept)
    }
  }
}

spec fn agrees(models: [Deck], set: Item, kept: Item) -> Bool {
  total(models, set) returns found
    and total(models, kept) returns wanted
    and geometry.magnitude(found - wanted) <= 0.0001 * geometry.magnitude(wanted)
}

pub spec fn no_load_adds_to_own(models: [Deck], set_joins: SetJoins) -> Bool {
  every deck, model in models {
    every card in model.cards { not adds_to_own(models, set_joins, deck, card) }
  }
}

// One of a LOAD's members has gravity, and one that has none becomes one set with a set that has.
spec fn adds_to_own(models: [Deck], set_joins: SetJoins, deck: Size, card: Card) -> Bool {
  card.card_type is :load and any had: Id, bare: Id, source: Item {
    member = Item { deck, id: bare }
    card.fields.has(Field.reference(had))
      and card.fields.has(Field.reference(bare))
      and has_gravity(models, Item { deck, id: had })
      and not has_gravity(models, member)
      and has_gravity(models, source)
      and set_joins.makes_one(source, member)
  }
}

spec fn deserves_warning(models: [Deck], set_joins: SetJoins, load: Item) -> Bool {
  load.deck < models.size and any card in models[load.deck].cards {
    card.id == load.id and gains_through_several(models, set_joins, load.deck, card)
  }
}

// None of a LOAD's members has gravity, and two of them each become one set with a set that has.
spec fn gains_through_several(models: [Deck], set_joins: SetJoins, deck: Size, card: Card) -> Bool {
  card.card_type is :load
    and (every id: Id {
      not (card.fields.has(Field.reference(id)) and has_gravity(models, Item { deck, id }))
    })
    and any a: Id, b: Id {
      a != b
        and card.fields.has(Field.reference(a))
        and card.fields.has(Field.reference(b))
        and meets_gravity(models, set_joins, Item { deck, id: a })
        and meets_gravity(models, set_joins, Item { deck, id: b })
    }
}

spec fn meets_gravity(models: [Deck], set_joins: SetJoins, set: Item) -> Bool {
  any source: Item {
    has_gravity(models, source) and set_joins.makes_one(source, set)
  }
}
