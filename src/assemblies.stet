// Several decks as one model, in which everything has its final number.
import ./cards { Card, Field }
import ./decks { Deck }
import ./ids { Id, Item }
import ./numbering

pub type Assembly {
  pub readonly decks: List<Deck>,
  // Each point that's left out, with the point that takes its place.
  pub readonly joins: Map<Item, Item>,
  numbers: Map<Item, Id>,
}
  claim numbering.is_one_to_one(@numbers)
  claim numbering.changes_only_collisions(@numbers)

pub fn Assembly.new(take decks: List<Deck>, take joins: Map<Item, Item>) -> Assembly {
  claim if succeeds {
    identical(result.joins, old joins) and identical(result.decks, old decks)
  }

  var items = List<Item>()
  for index, deck in decks {
    for id, _ in deck.definitions { items.push(Item { deck: index, id }) }
  }

  numbers = numbering.assign(items, joins)
  Assembly { decks, joins, numbers }
}

// Returns what stands for `item` in the joined deck, which is itself unless it was joined.
fn Assembly.survivor(self, item: Item) -> Item { @joins.get(item) else item }

pub spec fn Assembly.is_numbered(self, item: Item) -> Bool { @numbers.has(@survivor(item)) }

pub fn Assembly.new_id(self, item: Item) -> Id {
  @numbers.get(@survivor(item)) else panic("a deck defines all that it refers to")
}

// Two things share a number exactly if they're one thing, or were joined into one.
pub proof fn numbers_tell_things_apart(assembly: Assembly, a: Item, b: Item) {
  require assembly.is_numbered(a), assembly.is_numbered(b)

  claim (assembly.new_id(a) == assembly.new_id(b)) == (assembly.survivor(a) == assembly.survivor(b))
}

// Returns a card of the deck at `deck` as it's to be written, or none if it's left out.
pub fn Assembly.renumber(self, deck: Size, card: Card) -> Card? {
  claim (result is none) == @joins.has(Item { deck, id: card.id })

  // A reference gets the number that its target's own card gets, and values don't change.
  claim if result is some(new) {
    new.card_type == card.card_type
      and new.id == @new_id(Item { deck, id: card.id })
      and new.fields.size == card.fields.size
      and every at in 0..card.fields.size {
        match card.fields[at] {
          :reference(id) => new.fields[at] == Field.reference(@new_id(Item { deck, id }))
          :value(_) => new.fields[at] == card.fields[at]
        }
      }
  }

  own = Item { deck, id: card.id }
  if @joins.has(own) { return none }

  var new = Card { ..card, id: @new_id(own) }
  for edit field in new.fields {
    if field is :reference(id) { field = :reference(@new_id(Item { deck, id })) }
  }

  new
}
