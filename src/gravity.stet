// Gravity acts on the whole model, so a joined set takes it from just one deck.
import printf
import vectors { Vec3 }
import ./cards { Card, Field }
import ./chains
import ./coordinates
import ./decks { Deck }
import ./frames { Frame }
import ./geometry { Vector }
import ./ids { Id, Item }
import ./joins { SetJoins }
import ./places
import ./reading { Problem }
import ./refusals { Refusal }

// As a share of the kept gravity's length.
const max_difference = 0.0001

// Returns each set whose GRAV cards are left out, with the set whose cards stand for them.
pub fn find_repeats(models: [Deck], set_joins: SetJoins) -> Map<Item, Item> {
  claim every set: Item { result.has(set) == is_repeat(models, set_joins, set) }
  claim every set, kept in result {
    precedes(models, set_joins, kept, set) and not result.has(kept)
  }

  sources = find_sources(models, set_joins)
  var repeats = Map<Item, Item>()
  sets = sets_with_gravity(models)
  for at, set in sets {
    invariant every done, kept in repeats {
      has_gravity(models, done)
        and precedes(models, set_joins, kept, done)
        and not is_repeat(models, set_joins, kept)
    }

    invariant every done in sets[..at] {
      repeats.has(done) or not is_repeat(models, set_joins, done)
    }

    source = sources[set_joins.survivor(set)]
    if source.deck < set.deck { repeats[set] = source }
  }

  repeats
}

// Returns each set of the joined deck that has gravity, with the part that it gets it from.
fn find_sources(models: [Deck], set_joins: SetJoins) -> Map<Item, Item> {
  claim are_sources(result, models, set_joins)

  var sources = Map<Item, Item>()
  sets = sets_with_gravity(models)
  for at, set in sets {
    invariant every kept, source in sources {
      sets[..at].has(source) and set_joins.becomes(source) == kept
    }

    invariant every done in sets[..at] {
      sources.get(set_joins.becomes(done)) is some(source) and source.deck <= done.deck
    }

    _ = sources.get_or_insert(set_joins.survivor(set), set)
  }

  sources
}

fn sets_with_gravity(models: [Deck]) -> List<Item> {
  claim every set: Item { result.has(set) == has_gravity(models, set) }
  claim is_in_deck_order(result)

  var found = List<Item>()
  for deck, model in models {
    for at, card in model.cards {
      invariant every set in found { set.deck <= deck and has_gravity(models, set) }
      invariant every done in model.cards[..at] {
        if done.card_type is :grav { found.has(Item { deck, id: done.id }) }
      }

      if card.card_type is :grav { found.push(Item { deck, id: card.id }) }
    }
  }

  found
}

pub fn check(models: [Deck], set_joins: SetJoins) {
  proved require chains.keeps_decks_apart(set_joins)
  claim succeeds == (repeats_agree(models, set_joins) and no_load_gains_more(models, set_joins))

  if set_joins.is_empty() { return }

  for set, kept in find_repeats(models, set_joins) { check_agrees(models, set, kept) }
  check_loads(models, set_joins)
}

fn check_agrees(models: [Deck], set: Item, kept: Item) {
  claim succeeds == agrees(models, set, kept)

  (wanted, found) = (total(models, kept), total(models, set))
  if not (geometry.magnitude(found - wanted) <= max_difference * geometry.magnitude(wanted)) {
    reason = "their GRAV cards come to {show(found)} and {show(wanted)} in basic coordinates"
    fail refusals.cannot_join(models, set, kept, reason)
  }
}

fn total(models: [Deck], set: Item) -> Vector {
  add_up(models[set.deck], set.id) catch Problem(problem) {
    reason = "line {problem.line}: {problem.message}"
    fail Refusal {
      message: "the GRAV cards in {decks.label(models, set)} can't be compared: {reason}",
    }
  }
}

// Returns the sum of a load set's GRAV cards, in basic coordinates.
fn add_up(deck: Deck, set: Id) -> Vector {
  var known = Map<Id, Frame>(), sum: Vector = Vec3.zero()
  for card in deck.cards {
    if card.card_type is not :grav or card.id != set { continue }

    system = card.reference(places.grav_system)
    frame = frames.resolve(deck, system, edit known)
    if system is some(id) and frame.kind is not :rectangular {
      fail Problem { line: card.line, message: "{id.describe()} is {frame.kind.name}" }
    }

    local =
      coordinates.vector(card, places.grav_vector).scale(coordinates.real(card, places.grav_scale))
    sum = sum + frame.x.scale(local.x) + frame.y.scale(local.y) + frame.z.scale(local.z)
    if not geometry.magnitude(sum).is_finite() { fail coordinates.too_large(card) }
  }

  sum
}

fn show(vector: Vector) -> Text {
  "({[vector.x, vector.y, vector.z].map(part => printf.format_double(part, 'g', 7)).join(", ")})"
}

fn check_loads(models: [Deck], set_joins: SetJoins) {
  claim succeeds == no_load_gains_more(models, set_joins)

  own = Set.of(sets_with_gravity(models))
  sources = find_sources(models, set_joins)
  for deck, model in models {
    for card in model.cards {
      if card.card_type is :load { check_load(models, set_joins, own, sources, deck, card) }
    }
  }
}

// `own` has the sets that had gravity before they were joined.
fn check_load(
  models: [Deck],
  set_joins: SetJoins,
  own: Set<Item>,
  sources: Map<Item, Item>,
  deck: Size,
  card: Card,
) {
  proved require card.card_type is :load and are_sources(sources, models, set_joins)
  proved require every set: Item { own.has(set) == has_gravity(models, set) }
  claim fails == gains_more(models, set_joins, deck, card)

  members = card.references()
  if not members.any(id => own.has(Item { deck, id })) { return }

  for id in members {
    member = Item { deck, id }
    if not own.has(member) and sources.get(set_joins.survivor(member)) is some(source) {
      load = models[deck].label_card(card)
      reason = "{load} already reaches a GRAV, and would gain another"
      fail refusals.cannot_join(models, member, source, reason)
    }
  }
}

// Returns the LOADs that had no GRAV, and gain gravity through two or more members. That's right
// for accelerations along different axes, so it's only warned of.
pub fn find_loads_gaining_several(models: [Deck], set_joins: SetJoins) -> List<Item> {
  claim every load: Item { result.has(load) == is_gainer(models, set_joins, load) }

  if set_joins.is_empty() { return [] }

  own = Set.of(sets_with_gravity(models))
  sources = find_sources(models, set_joins)
  var loads = List<Item>()
  for deck, model in models {
    invariant every load: Item {
      loads.has(load) == (load.deck < deck and is_gainer(models, set_joins, load))
    }

    spec earlier = loads
    for at, card in model.cards {
      invariant earlier.is_prefix_of(loads)
      invariant every load in loads { load.deck <= deck and is_gainer(models, set_joins, load) }
      invariant every done in model.cards[..at] {
        if gains_several(models, set_joins, deck, done) { loads.has(Item { deck, id: done.id }) }
      }

      if card.card_type is :load
          and is_gaining_several(models, set_joins, own, sources, deck, card) {
        loads.push(Item { deck, id: card.id })
      }
    }
  }

  loads
}

fn is_gaining_several(
  models: [Deck],
  set_joins: SetJoins,
  own: Set<Item>,
  sources: Map<Item, Item>,
  deck: Size,
  card: Card,
) -> Bool {
  proved require card.card_type is :load and are_sources(sources, models, set_joins)
  proved require every set: Item { own.has(set) == has_gravity(models, set) }
  claim result == gains_several(models, set_joins, deck, card)

  members = card.references().map(id => Item { deck, id })
  prove every id: Id {
    members.has(Item { deck, id }) == card.fields.has(Field.reference(id))
  }

  if members.any(member => own.has(member)) { return false }

  gaining = members.filter(member => sources.has(set_joins.survivor(member)))
  prove every set: Item {
    gaining.has(set) == (members.has(set) and meets_gravity(models, set_joins, set))
  }

  prove every set in gaining {
    set.deck == deck and card.fields.has(Field.reference(set.id))
  }

  gaining.any(member => member != gaining[0])
}

pub spec fn has_gravity(models: [Deck], set: Item) -> Bool {
  set.deck < models.size
    and any card in models[set.deck].cards { card.card_type is :grav and card.id == set.id }
}

spec fn is_in_deck_order(sets: [Item]) -> Bool {
  every at in 0..sets.size {
    every earlier in 0..at { sets[earlier].deck <= sets[at].deck }
  }
}

spec fn are_sources(sources: Map<Item, Item>, models: [Deck], set_joins: SetJoins) -> Bool {
  (every kept, source in sources {
    has_gravity(models, source) and set_joins.becomes(source) == kept
  })
    and every set: Item {
      if has_gravity(models, set) {
        sources.get(set_joins.becomes(set)) is some(source) and source.deck <= set.deck
      }
    }
}

// `earlier` has gravity, is from a deck before that of `set`, and becomes one set with it.
spec fn precedes(models: [Deck], set_joins: SetJoins, earlier: Item, set: Item) -> Bool {
  has_gravity(models, earlier) and earlier.deck < set.deck and set_joins.makes_one(earlier, set)
}

pub spec fn is_repeat(models: [Deck], set_joins: SetJoins, set: Item) -> Bool {
  has_gravity(models, set) and any earlier: Item { precedes(models, set_joins, earlier, set) }
}

// Each gravity that's left out is as good as the one that's written in its place.
pub spec fn repeats_agree(models: [Deck], set_joins: SetJoins) -> Bool {
  every set: Item, kept: Item {
    if has_gravity(models, set)
        and precedes(models, set_joins, kept, set)
        and not is_repeat(models, set_joins, kept) {
      agrees(models, set, kept)
    }
  }
}

spec fn agrees(models: [Deck], set: Item, kept: Item) -> Bool {
  total(models, set) returns found
    and total(models, kept) returns wanted
    and geometry.magnitude(found - wanted) <= 0.0001 * geometry.magnitude(wanted)
}

pub spec fn no_load_gains_more(models: [Deck], set_joins: SetJoins) -> Bool {
  every deck, model in models {
    every card in model.cards { not gains_more(models, set_joins, deck, card) }
  }
}

// One of a LOAD's members has gravity, and one that has none becomes one set with a set that has.
spec fn gains_more(models: [Deck], set_joins: SetJoins, deck: Size, card: Card) -> Bool {
  card.card_type is :load and any had: Id, bare: Id, source: Item {
    member = Item { deck, id: bare }
    card.fields.has(Field.reference(had))
      and card.fields.has(Field.reference(bare))
      and has_gravity(models, Item { deck, id: had })
      and not has_gravity(models, member)
      and has_gravity(models, source)
      and set_joins.makes_one(source, member)
  }
}

spec fn is_gainer(models: [Deck], set_joins: SetJoins, load: Item) -> Bool {
  load.deck < models.size and any card in models[load.deck].cards {
    card.id == load.id and gains_several(models, set_joins, load.deck, card)
  }
}

// None of a LOAD's members has gravity, and two of them each become one set with a set that has.
spec fn gains_several(models: [Deck], set_joins: SetJoins, deck: Size, card: Card) -> Bool {
  card.card_type is :load
    and (every id: Id {
      not (card.fields.has(Field.reference(id)) and has_gravity(models, Item { deck, id }))
    })
    and any a: Id, b: Id {
      a != b
        and card.fields.has(Field.reference(a))
        and card.fields.has(Field.reference(b))
        and meets_gravity(models, set_joins, Item { deck, id: a })
        and meets_gravity(models, set_joins, Item { deck, id: b })
    }
}

spec fn meets_gravity(models: [Deck], set_joins: SetJoins, set: Item) -> Bool {
  any source: Item {
    has_gravity(models, source) and set_joins.makes_one(source, set)
  }
}
