// Why decks that are each sound can't be joined as the options ask.
import ./decks { Deck }
import ./ids { Item }

pub data Refusal { message: Text }

pub fn cannot_join(models: [Deck], a: Item, b: Item, reason: Str) -> Refusal {
  Refusal {
    message: "{decks.label(models, a)} can't be joined to {decks.label(models, b)}: {reason}",
  }
}
