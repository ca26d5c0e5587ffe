// Turns pairs of things into single things. Where three decks meet, pairs form a chain, and the
// thing of the earliest deck stands for all of it.
import ./ids { Item }

pub data Pair { left: Item, right: Item }

// Two things of one deck that a chain would make one.
pub data Collapsed { a: Item, b: Item }

// Returns each thing that gives way, with the one that takes its place. `check` may refuse the two.
pub fn merge<E>(pairs: [Pair], check: fn(Item, Item) fails E) -> Map<Item, Item> {
  claim if succeeds {
    every dropped, kept in result { is_paired(pairs, dropped) and is_paired(pairs, kept) }
  }

  claim if succeeds {
    every dropped, kept in result { kept.deck < dropped.deck and not result.has(kept) }
  }

  claim if succeeds { joins_each(result, pairs) }
  claim if succeeds { follows_pairs(result, pairs) }
  claim if succeeds { keeps_decks_apart(result) }
  claim if succeeds and are_alike(pairs) { keeps_kinds(result) }
  claim if succeeds {
    every dropped, kept in result { check(dropped, kept) succeeds }
  }

  var parents = Map<Item, Item>()
  for at, pair in pairs {
    invariant leads_to_earlier_decks(parents)
    invariant follows_pairs(parents, pairs)
    invariant if are_alike(pairs) { keeps_kinds(parents) }
    invariant every done in pairs[..at] {
      root_of(parents, done.left) == root_of(parents, done.right)
    }

    invariant every child, parent in parents {
      is_paired(pairs, child) and is_paired(pairs, parent)
    }

    a = root(parents, pair.left)
    b = root(parents, pair.right)
    if a == b { continue }
    if a.deck == b.deck { fail Collapsed { a, b } }

    // Things that had one root still do.
    spec before = parents
    if a.deck < b.deck { parents[b] = a } else { parents[a] = b }
    spec child = if a.deck < b.deck { b } else { a }
    prove every done in pairs[..=at] {
      root_of(parents, done.left) == root_of(parents, done.right)
    } by {
      root_after_linking(before, parents, child, done.left)
      root_after_linking(before, parents, child, done.right)
    }
  }

  // `members` has the thing that each deck has given up to each kept one.
  var joins = Map<Item, Item>(), members = Map<(Item, Size), Item>()
  for at, dropped in parents.keys() {
    invariant every done in parents.keys()[..at] { joins.has(done) }
    invariant every child, kept in joins { kept == root_of(parents, child) }
    invariant every child, kept in joins { members.get((kept, child.deck)) == child }
    invariant follows_pairs(joins, pairs)
    invariant if are_alike(pairs) { keeps_kinds(joins) }
    invariant every child, kept in joins { check(child, kept) succeeds }
    invariant every child, kept in joins {
      parents.has(child)
        and not parents.has(kept)
        and kept.deck < child.deck
        and is_paired(pairs, kept)
    }

    kept = root(parents, dropped)
    if members.get((kept, dropped.deck)) is some(other) { fail Collapsed { a: other, b: dropped } }

    check(dropped, kept)
    members[(kept, dropped.deck)] = dropped
    joins[dropped] = kept
  }

  joins
}

// Returns all that's joined, whether it gives way or stands for others.
pub fn all_joined(joins: Map<Item, Item>) -> Set<Item> { Set.of(joins.keys() + joins.values()) }

spec fn leads_to_earlier_decks(parents: Map<Item, Item>) -> Bool {
  every child, parent in parents { parent.deck < child.deck }
}

spec fn root_of(parents: Map<Item, Item>, item: Item) -> Item {
  decreases item.deck

  if parents.get(item) is some(parent) and parent.deck < item.deck {
    root_of(parents, parent)
  } else {
    item
  }
}

// Giving one root another as its parent moves just the things that led to it.
proof fn root_after_linking(
  before: Map<Item, Item>,
  after: Map<Item, Item>,
  child: Item,
  item: Item,
) {
  require leads_to_earlier_decks(after), not before.has(child)
  require after.get(child) is some(parent) and not after.has(parent)
  require every other: Item { other == child or after.get(other) == before.get(other) }
  decreases item.deck
  claim root_of(after, item)
    == if root_of(before, item) == child { after[child] } else { root_of(before, item) }

  if before.get(item) is some(parent) { root_after_linking(before, after, child, parent) }
}

fn root(parents: Map<Item, Item>, item: Item) -> Item {
  proved require leads_to_earlier_decks(parents)
  claim not parents.has(result)
  claim result == root_of(parents, item)
  claim if keeps_kinds(parents) { result.id.kind == item.id.kind }
  claim every group: Set<Item> {
    if stays_in(group, parents) { group.has(result) == group.has(item) }
  }

  claim result == item
    or (result.deck < item.deck and any _, parent in parents { parent == result })

  var current = item
  while parents.get(current) is some(parent) { current = parent }
  current
}

pub spec fn joins_each(joins: Map<Item, Item>, pairs: [Pair]) -> Bool {
  every pair in pairs {
    (joins.get(pair.left) else pair.left) == (joins.get(pair.right) else pair.right)
  }
}

// If no pair leads out of a group of things, then no join does.
pub spec fn follows_pairs(joins: Map<Item, Item>, pairs: [Pair]) -> Bool {
  every group: Set<Item> {
    if is_closed(group, pairs) { stays_in(group, joins) }
  }
}

spec fn is_closed(group: Set<Item>, pairs: [Pair]) -> Bool {
  every pair in pairs { group.has(pair.left) == group.has(pair.right) }
}

spec fn stays_in(group: Set<Item>, joins: Map<Item, Item>) -> Bool {
  every dropped, kept in joins { group.has(dropped) == group.has(kept) }
}

pub spec fn keeps_decks_apart(joins: Map<Item, Item>) -> Bool {
  every a, a_kept in joins {
    a.deck != a_kept.deck
      and every b, b_kept in joins { a == b or a.deck != b.deck or a_kept != b_kept }
  }
}

pub spec fn is_paired(pairs: [Pair], item: Item) -> Bool {
  any pair in pairs { pair.left == item or pair.right == item }
}

spec fn are_alike(pairs: [Pair]) -> Bool {
  every pair in pairs { pair.left.id.kind == pair.right.id.kind }
}

spec fn keeps_kinds(joins: Map<Item, Item>) -> Bool {
  every dropped, kept in joins { dropped.id.kind == kept.id.kind }
}
