// Gravity acts on the whole model, so a joined set takes it from just one deck.
part gravity_rules

import printf
import vectors { Vec3 }
import ./cards { Card, Field }
import ./chains
import ./coordinates
import ./decks { Deck }
import ./frames { Frame }
import ./geometry { Vector }
import ./ids { Id, Item }
import ./joins { SetJoins }
import ./places
import ./reading { Problem }
import ./refusals { Refusal }

// As a share of the kept gravity's length.
const max_difference = 0.0001

// Refuses joins that would change a set's gravity, or add to a LOAD's own. Returns the LOADs that
// had none, and gain it through two or more members. That's right for accelerations along different
// axes, so it's only warned of.
pub fn check(models: [Deck], set_joins: SetJoins) -> List<Item> {
  proved require chains.keeps_decks_apart(set_joins)
  claim succeeds == (repeats_agree(models, set_joins) and no_load_adds_to_own(models, set_joins))
  claim every load: Item {
    if succeeds {
      result.has(load) == deserves_warning(models, set_joins, load)
    }
  }

  if set_joins.is_empty() { return [] }

  census = Census.new(models, set_joins)
  repeats = census.repeats()
  for set, kept in repeats { check_agrees(models, set, kept) }

  // No two sets of one deck are joined, so only one set can stand for a repeat.
  prove every set: Item, kept: Item {
    if has_gravity(models, set)
        and precedes(models, set_joins, kept, set)
        and not is_repeat(models, set_joins, kept) {
      repeats.get(set) == kept
    }
  }

  census.check_loads()
}

// Returns the sets whose GRAV cards are left out.
pub fn find_repeats(models: [Deck], set_joins: SetJoins) -> Set<Item> {
  claim every set: Item { result.has(set) == is_repeat(models, set_joins, set) }

  Set.of(Census.new(models, set_joins).repeats().keys())
}

// Which sets have gravity, before and after they're joined.
type Census {
  models: [Deck],
  set_joins: read SetJoins,
  // The sets that have GRAV cards of their own.
  own: Set<Item>,
  // Each set of the joined deck that has gravity, with the part that it gets it from.
  sources: Map<Item, Item>,
}
  claim every set: Item { @own.has(set) == has_gravity(@models, set) }
  claim are_sources(@sources, @models, @set_joins)

fn Census.new(models: [Deck], set_joins: SetJoins) -> Census {
  var sources = Map<Item, Item>()
  sets = sets_with_gravity(models)
  for at, set in sets {
    invariant every kept, source in sources {
      sets[..at].has(source) and set_joins.becomes(source) == kept
    }

    invariant every done in sets[..at] {
      sources.get(set_joins.becomes(done)) is some(source) and source.deck <= done.deck
    }

    _ = sources.get_or_insert(set_joins.survivor(set), set)
  }

  Census { models, set_joins, own: Set.of(sets), sources }
}

fn sets_with_gravity(models: [Deck]) -> List<Item> {
  claim every set: Item { result.has(set) == has_gravity(models, set) }
  claim is_in_deck_order(result)

  var found = List<Item>()
  for deck, model in models {
    for at, card in model.cards {
      invariant every set in found { set.deck <= deck and has_gravity(models, set) }
      invariant every done in model.cards[..at] {
        if done.card_type is :grav { found.has(Item { deck, id: done.id }) }
      }

      if card.card_type is :grav { found.push(Item { deck, id: card.id }) }
    }
  }

  found
}

// Returns the set whose GRAV cards this one has once it's joined, which may be itself.
fn Census.source(self, set: Item) -> Item? { @sources.get(@set_joins.survivor(set)) }

// Returns each set whose GRAV cards are left out, with the set whose cards stand for them.
fn Census.repeats(self) -> Map<Item, Item> {
  claim every set: Item { result.has(set) == is_repeat(@models, @set_joins, set) }
  claim every set, kept in result {
    precedes(@models, @set_joins, kept, set) and not result.has(kept)
  }

  var repeats = Map<Item, Item>()
  sets = @own.keys()
  for at, set in sets {
    invariant every done, kept in repeats {
      has_gravity(@models, done)
        and precedes(@models, @set_joins, kept, done)
        and not is_repeat(@models, @set_joins, kept)
    }

    invariant every done in sets[..at] {
      repeats.has(done) or not is_repeat(@models, @set_joins, done)
    }

    if @source(set) is some(source) and source.deck < set.deck { repeats[set] = source }
  }

  repeats
}

// Returns the LOADs to warn of.
fn Census.check_loads(self) -> List<Item> {
  claim succeeds == no_load_adds_to_own(@models, @set_joins)
  claim every load: Item {
    if succeeds {
      result.has(load) == deserves_warning(@models, @set_joins, load)
    }
  }

  var loads = List<Item>()
  for deck, model in @models {
    invariant every load: Item {
      loads.has(load) == (load.deck < deck and deserves_warning(@models, @set_joins, load))
    }

    spec earlier = loads
    for at, card in model.cards {
      invariant earlier.is_prefix_of(loads)
      invariant every load in loads {
        load.deck <= deck and deserves_warning(@models, @set_joins, load)
      }

      invariant every done in model.cards[..at] {
        not adds_to_own(@models, @set_joins, deck, done)
          and if gains_through_several(@models, @set_joins, deck, done) {
            loads.has(Item { deck, id: done.id })
          }
      }

      if card.card_type is not :load { continue }

      match @gain(deck, card) {
        :harmless => {}
        :through_several => loads.push(Item { deck, id: card.id })
        :added_to_own(member, source) => {
          reason = "{model.label_card(card)} already reaches a GRAV, and would gain another"
          fail refusals.cannot_join(@models, member, source, reason)
        }
      }
    }
  }

  loads
}

// What joining does to a LOAD's gravity.
type Gain =
  | harmless  // It gains none, or its first through one member.
  | through_several
  | added_to_own(member: Item, source: Item)

fn Census.gain(self, deck: Size, load: Card) -> Gain {
  proved require load.card_type is :load
  claim (result is :added_to_own(_, _)) == adds_to_own(@models, @set_joins, deck, load)
  claim (result is :through_several) == gains_through_several(@models, @set_joins, deck, load)

  members = load.references().map(id => Item { deck, id })
  prove every id: Id {
    members.has(Item { deck, id }) == load.fields.has(Field.reference(id))
  }

  gaining = members.filter(member => not @own.has(member) and @source(member) is not none)
  prove every set: Item {
    gaining.has(set)
      == (members.has(set)
        and not has_gravity(@models, set)
        and meets_gravity(@models, @set_joins, set))
  }

  prove every set in gaining {
    set.deck == deck and load.fields.has(Field.reference(set.id))
  }

  first = gaining.first() else return :harmless
  if members.any(member => @own.has(member)) {
    return :added_to_own(first, @source(first) else panic("it gains from one"))
  }

  if gaining.any(member => member != first) { :through_several } else { :harmless }
}

fn check_agrees(models: [Deck], set: Item, kept: Item) {
  claim succeeds == agrees(models, set, kept)

  (wanted, found) = (total(models, kept), total(models, set))
  if not (geometry.magnitude(found - wanted) <= max_difference * geometry.magnitude(wanted)) {
    reason = "their GRAV cards come to {show(found)} and {show(wanted)} in basic coordinates"
    fail refusals.cannot_join(models, set, kept, reason)
  }
}

fn total(models: [Deck], set: Item) -> Vector {
  add_up(models[set.deck], set.id) catch Problem(problem) {
    reason = "line {problem.line}: {problem.message}"
    fail Refusal {
      message: "the GRAV cards in {decks.label(models, set)} can't be compared: {reason}",
    }
  }
}

// Returns the sum of a load set's GRAV cards, in basic coordinates.
fn add_up(deck: Deck, set: Id) -> Vector {
  var known = Map<Id, Frame>(), sum: Vector = Vec3.zero()
  for card in deck.cards {
    if card.card_type is not :grav or card.id != set { continue }

    system = card.reference(places.grav_system)
    frame = frames.resolve(deck, system, edit known)
    if system is some(id) and frame.kind is not :rectangular {
      fail Problem { line: card.line, message: "{id.describe()} is {frame.kind.name}" }
    }

    local =
      coordinates.vector(card, places.grav_vector).scale(coordinates.real(card, places.grav_scale))
    sum = sum + frame.x.scale(local.x) + frame.y.scale(local.y) + frame.z.scale(local.z)
    if not geometry.magnitude(sum).is_finite() { fail coordinates.too_large(card) }
  }

  sum
}

fn show(vector: Vector) -> Text {
  "({[vector.x, vector.y, vector.z].map(part => printf.format_double(part, 'g', 7)).join(", ")})"
}
