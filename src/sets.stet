// Joins the load sets and the constraint sets that the options pair.
import ./chains { Collapsed, Pair }
import ./decks { Deck }
import ./ids { Item }
import ./joins { SetJoins }
import ./refusals { Refusal }

// A set that gives way takes the number of its survivor.
pub fn join(models: [Deck], pairs: [Pair]) -> SetJoins {
  proved require every pair in pairs { are_sets_of_one_kind(models, pair.left, pair.right) }

  // The two sets of each pair become one, and no others do unless a chain of pairs links them.
  claim if succeeds {
    chains.joins_each(result, pairs) and chains.follows_pairs(result.survivors, pairs)
  }

  // No two sets of one deck become one.
  claim if succeeds { chains.keeps_decks_apart(result) }

  // The earliest deck's set stands for the others, and none of them is a combination.
  claim if succeeds {
    every joined, kept in result.survivors {
      are_sets_of_one_kind(models, joined, kept)
        and kept.deck < joined.deck
        and not result.survivors.has(kept)
        and not is_combination(models, joined)
        and not is_combination(models, kept)
    }
  }

  chains.merge(pairs, (a, b) => check_plain(models, a, b)) catch Collapsed(both) {
    fail collapsed(models, both.a, both.b)
  }
}

fn collapsed(models: [Deck], a: Item, b: Item) -> Refusal {
  both = "{a.id.describe()} and {decks.label(models, b)}"
  Refusal { message: "a chain of --{a.id.kind.name} options would make one set of {both}" }
}

fn check_plain(models: [Deck], joined: Item, kept: Item) {
  claim succeeds == not (is_combination(models, joined) or is_combination(models, kept))

  for set in [joined, kept] {
    deck = models[set.deck]
    card = deck.card(set.id)
    if card.card_type.is_combination() {
      reason = "{deck.label_card(card)} is a combination, so join its members"
      fail refusals.cannot_join(models, joined, kept, reason)
    }
  }
}

pub spec fn are_sets_of_one_kind(models: [Deck], a: Item, b: Item) -> Bool {
  decks.is_defined(models, a)
    and decks.is_defined(models, b)
    and a.id.kind is :load | :constraint
    and a.id.kind == b.id.kind
}

spec fn is_combination(models: [Deck], set: Item) -> Bool {
  set.deck < models.size and any card in models[set.deck].cards {
    card.id == set.id and card.card_type is :load | :spcadd
  }
}
