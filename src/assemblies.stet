// Several decks as one model, in which everything has its final number.
import ./cards { Card, Field }
import ./decks { Deck }
import ./gravity
import ./ids { Id, Item }
import ./joins { Joins, PointJoins, SetJoins }
import ./numbering

pub type Assembly {
  pub readonly decks: List<Deck>,
  pub readonly point_joins: PointJoins,
  pub readonly set_joins: SetJoins,
  numbers: Map<Item, Id>,
  // The sets whose GRAV cards are left out.
  repeated_gravity: Set<Item>,
}
  claim numbering.is_one_to_one(@numbers)
  claim numbering.changes_only_collisions(@numbers)
  claim are_sound(@point_joins, @decks) and are_sound(@set_joins, @decks)
  claim are_of_their_kinds(@point_joins, @set_joins)
  claim every set: Item {
    @repeated_gravity.has(set) == gravity.is_repeat(@decks, @set_joins, set)
  }
  // Every identifier of every deck has a number, which is of its own kind.
  claim every item: Item {
    if decks.is_defined(@decks, item) { @numbers.has(@becomes(item)) }
  }
  claim every item, id in @numbers {
    decks.is_defined(@decks, item)
      and id.kind == item.id.kind
      and not @point_joins.survivors.has(item)
      and not @set_joins.survivors.has(item)
  }

// Joins are between the decks' own points or sets, and one that stands for another isn't joined in
// its turn.
pub spec fn are_sound<Of>(joins: Joins<Of>, models: [Deck]) -> Bool {
  every dropped, kept in joins.survivors {
    decks.is_defined(models, dropped)
      and decks.is_defined(models, kept)
      and dropped.id.kind is :point | :load | :constraint
      and kept.id.kind == dropped.id.kind
      and not joins.survivors.has(kept)
  }
}

spec fn are_of_their_kinds(point_joins: PointJoins, set_joins: SetJoins) -> Bool {
  (every point, _ in point_joins.survivors { point.id.kind is :point })
    and every set, _ in set_joins.survivors { set.id.kind.is_set }
}

pub fn Assembly.new(
  take models: List<Deck>,
  take point_joins: PointJoins = PointJoins {},
  take set_joins: SetJoins = SetJoins {},
) -> Assembly {
  proved require are_sound(point_joins, models) and are_sound(set_joins, models)
  proved require are_of_their_kinds(point_joins, set_joins)
  claim if succeeds {
    result.has_joins(old point_joins, old set_joins) and identical(result.decks, old models)
  }

  var items = List<Item>()
  for index, deck in models {
    invariant every item in items { decks.is_defined(models, item) }
    invariant every item: Item {
      if item.deck < index and decks.is_defined(models, item) { items.has(item) }
    }

    for id, _ in deck.definitions {
      invariant every item in items { decks.is_defined(models, item) }
      invariant every item: Item {
        if decks.is_defined(models, item)
            and (item.deck < index or (item.deck == index and not _rest.has(item.id))) {
          items.has(item)
        }
      }

      items.push(Item { deck: index, id })
    }
  }

  dropped = Set.of(point_joins.survivors.keys() + set_joins.survivors.keys())
  numbers = numbering.assign(items, dropped)
  repeated_gravity = gravity.find_repeats(models, set_joins)
  Assembly { decks: models, point_joins, set_joins, numbers, repeated_gravity }
}

pub spec fn Assembly.has_joins(self, point_joins: PointJoins, set_joins: SetJoins) -> Bool {
  @point_joins == point_joins and @set_joins == set_joins
}

// Returns what stands for `item` in the joined deck, which is itself unless it gave way.
pub fn Assembly.survivor(self, item: Item) -> Item {
  claim result == @becomes(item)

  if item.id.kind.is_set { @set_joins.survivor(item) } else { @point_joins.survivor(item) }
}

pub spec fn Assembly.becomes(self, item: Item) -> Item {
  @set_joins.becomes(@point_joins.becomes(item))
}

pub spec fn Assembly.number_of(self, item: Item) -> Id? { @numbers.get(@becomes(item)) }

pub fn Assembly.new_id(self, item: Item) -> Id {
  // The program never asks for a number that isn't there.
  proved require decks.is_defined(@decks, item)
  claim never panics
  claim result == @number_of(item) and result.kind == item.id.kind

  @numbers.get(@survivor(item)) else panic("a deck defines all that it refers to")
}

// Two things share a number exactly if they're one thing, or were joined into one.
pub proof fn numbers_tell_things_apart(assembly: Assembly, a: Item, b: Item) {
  require decks.is_defined(assembly.decks, a), decks.is_defined(assembly.decks, b)

  claim (assembly.new_id(a) == assembly.new_id(b)) == (assembly.becomes(a) == assembly.becomes(b))
}

// Returns a card of the deck at `deck` as it's to be written, or none if it's left out.
pub fn Assembly.renumber(self, deck: Size, card: Card) -> Card? {
  proved require deck < @decks.size and @decks[deck].cards.has(card)

  // All that's left out is a joined point, and a GRAV whose set has one from an earlier deck.
  claim (result is none)
    == if card.card_type is :grav {
      gravity.is_repeat(@decks, @set_joins, Item { deck, id: card.id })
    } else {
      card.id.kind is :point and @point_joins.survivors.has(Item { deck, id: card.id })
    }

  // A reference gets the number that its target's own card gets, and values don't change.
  claim if result is some(new) {
    new.card_type == card.card_type
      and new.id == @new_id(Item { deck, id: card.id })
      and new.fields.size == card.fields.size
      and every at in 0..card.fields.size {
        match card.fields[at] {
          :reference(id) => new.fields[at] == Field.reference(@new_id(Item { deck, id }))
          :value(_) => new.fields[at] == card.fields[at]
        }
      }
  }

  own = Item { deck, id: card.id }
  is_left_out = if card.card_type is :grav {
    @repeated_gravity.has(own)
  } else {
    card.id.kind is :point and @point_joins.survivors.has(own)
  }

  if is_left_out { return none }

  var new = Card { ..card, id: @new_id(own) }
  for edit field in new.fields {
    if field is :reference(id) { field = :reference(@new_id(Item { deck, id })) }
  }

  new
}

// No set of the joined deck has GRAV cards from two decks.
pub proof fn gravity_counts_once(assembly: Assembly, a_deck: Size, a: Card, b_deck: Size, b: Card) {
  require a_deck < assembly.decks.size and assembly.decks[a_deck].cards.has(a)
  require b_deck < assembly.decks.size and assembly.decks[b_deck].cards.has(b)
  require a.card_type is :grav, b.card_type is :grav

  claim if assembly.renumber(a_deck, a) is some(new_a)
      and assembly.renumber(b_deck, b) is some(new_b) {
    new_a.id != new_b.id or a_deck == b_deck
  }
}
