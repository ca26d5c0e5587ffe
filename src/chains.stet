// Turns pairs of things into single things. Where three decks meet, pairs form a chain, and the
// thing of the earliest deck stands for all of it.
import ./ids { Item }
import ./joins { Joins }

pub data Pair { left: Item, right: Item }

// Two things of one deck that a chain would make one.
pub data Collapsed { a: Item, b: Item }

// `check` gets each thing that gives way with the one that takes its place, and may refuse the two.
pub fn merge<Of, E>(pairs: [Pair], check: fn(Item, Item) fails E) -> Joins<Of> {
  claim if succeeds {
    every dropped, kept in result.survivors { is_paired(pairs, dropped) and is_paired(pairs, kept) }
  }

  claim if succeeds {
    every dropped, kept in result.survivors {
      kept.deck < dropped.deck and not result.survivors.has(kept)
    }
  }

  claim if succeeds { joins_each(result, pairs) }
  claim if succeeds { follows_pairs(result.survivors, pairs) }
  claim if succeeds { keeps_decks_apart(result) }
  claim if succeeds and are_alike(pairs) { keeps_kinds(result.survivors) }
  claim if succeeds {
    every dropped, kept in result.survivors { check(dropped, kept) succeeds }
  }

  var parents = Map<Item, Item>()
  for at, pair in pairs {
    invariant leads_to_earlier_decks(parents)
    invariant follows_pairs(parents, pairs)
    invariant if are_alike(pairs) { keeps_kinds(parents) }
    invariant every done in pairs[..at] {
      root_of(parents, done.left) == root_of(parents, done.right)
    }

    invariant every child, parent in parents {
      is_paired(pairs, child) and is_paired(pairs, parent)
    }

    a = root(parents, pair.left)
    b = root(parents, pair.right)
    if a == b { continue }
    if a.deck == b.deck { fail Collapsed { a, b } }

    // Things that had one root still do.
    spec before = parents
    if a.deck < b.deck { parents[b] = a } else { parents[a] = b }
    spec child = if a.deck < b.deck { b } else { a }
    prove every done in pairs[..=at] {
      root_of(parents, done.left) == root_of(parents, done.right)
    } by {
      root_after_linking(before, parents, child, done.left)
      root_after_linking(before, parents, child, done.right)
    }
  }

  // `members` has the thing that each deck has given up to each kept one.
  var survivors = Map<Item, Item>(), members = Map<(Item, Size), Item>()
  for at, dropped in parents.keys() {
    invariant every done in parents.keys()[..at] { survivors.has(done) }
    invariant every child, kept in survivors { kept == root_of(parents, child) }
    invariant every child, kept in survivors { members.get((kept, child.deck)) == child }
    invariant follows_pairs(survivors, pairs)
    invariant if are_alike(pairs) { keeps_kinds(survivors) }
    invariant every child, kept in survivors { check(child, kept) succeeds }
    invariant every child, kept in survivors {
      parents.has(child)
        and not parents.has(kept)
        and kept.deck < child.deck
        and is_paired(pairs, kept)
    }

    kept = root(parents, dropped)
    if members.get((kept, dropped.deck)) is some(other) { fail Collapsed { a: other, b: dropped } }

    check(dropped, kept)
    members[(kept, dropped.deck)] = dropped
    survivors[dropped] = kept
  }

  Joins { survivors }
}

spec fn leads_to_earlier_decks(parents: Map<Item, Item>) -> Bool {
  every child, parent in parents { parent.deck < child.deck }
}

spec fn root_of(parents: Map<Item, Item>, item: Item) -> Item {
  decreases item.deck

  if parents.get(item) is some(parent) and parent.deck < item.deck {
    root_of(parents, parent)
  } else {
    item
  }
}

// Giving one root another as its parent moves just the things that led to it.
proof fn root_after_linking(
  before: Map<Item, Item>,
  after: Map<Item, Item>,
  child: Item,
  item: Item,
) {
  require leads_to_earlier_decks(after), not before.has(child)
  require after.get(child) is some(parent) and not after.has(parent)
  require every other: Item { other == child or after.get(other) == before.get(other) }
  decreases item.deck
  claim root_of(after, item)
    == if root_of(before, item) == child { after[child] } else { root_of(before, item) }

  if before.get(item) is some(parent) { root_after_linking(before, after, child, parent) }
}

fn root(parents: Map<Item, Item>, item: Item) -> Item {
  proved require leads_to_earlier_decks(parents)
  claim not parents.has(result)
  claim result == root_of(parents, item)
  claim if keeps_kinds(parents) { result.id.kind == item.id.kind }
  claim every group: Set<Item> {
    if stays_in(group, parents) { group.has(result) == group.has(item) }
  }

  claim result == item
    or (result.deck < item.deck and any _, parent in parents { parent == result })

  var current = item
  while parents.get(current) is some(parent) { current = parent }
  current
}

pub spec fn joins_each<Of>(joins: Joins<Of>, pairs: [Pair]) -> Bool {
  every pair in pairs { joins.makes_one(pair.left, pair.right) }
}

// If no pair leads out of a group of things, then no join does.
pub spec fn follows_pairs(survivors: Map<Item, Item>, pairs: [Pair]) -> Bool {
  every group: Set<Item> {
    if is_closed(group, pairs) { stays_in(group, survivors) }
  }
}

spec fn is_closed(group: Set<Item>, pairs: [Pair]) -> Bool {
  every pair in pairs { group.has(pair.left) == group.has(pair.right) }
}

spec fn stays_in(group: Set<Item>, survivors: Map<Item, Item>) -> Bool {
  every dropped, kept in survivors { group.has(dropped) == group.has(kept) }
}

pub spec fn keeps_decks_apart<Of>(joins: Joins<Of>) -> Bool {
  every a, a_kept in joins.survivors {
    a.deck != a_kept.deck
      and every b, b_kept in joins.survivors { a == b or a.deck != b.deck or a_kept != b_kept }
  }
}

pub spec fn is_paired(pairs: [Pair], item: Item) -> Bool {
  any pair in pairs { pair.left == item or pair.right == item }
}

spec fn are_alike(pairs: [Pair]) -> Bool {
  every pair in pairs { pair.left.id.kind == pair.right.id.kind }
}

spec fn keeps_kinds(survivors: Map<Item, Item>) -> Bool {
  every dropped, kept in survivors { dropped.id.kind == kept.id.kind }
}
