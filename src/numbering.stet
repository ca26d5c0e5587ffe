// Decides which number each thing has in the joined deck.
import ./ids { Id, IdNumber, Item, Kind }

pub data OutOfNumbers { kind: Kind }

// Gives a number to each of the items that isn't `dropped`. The first to ask for a number
// keeps it, and later ones get numbers that no deck uses.
pub fn assign(items: [Item], dropped: Set<Item>) -> Map<Item, Id> {
  // Everything that stays gets a number of its own kind, and nothing else does.
  claim if succeeds {
    every item in items { dropped.has(item) or result.has(item) }
  }

  claim if succeeds {
    every item, id in result {
      items.has(item) and id.kind == item.id.kind and not dropped.has(item)
    }
  }

  // No two things get one number.
  claim if succeeds { is_one_to_one(result) }

  // A number only changes if something else has it, and has kept it.
  claim if succeeds { changes_only_collisions(result) }

  // A new number isn't anything's old one.
  claim if succeeds {
    every item, id in result {
      id == item.id or every other in items { other.id != id }
    }
  }

  var used = Set<Id>(), latest = Map<Kind, IdNumber>()
  for at, item in items {
    invariant every done in items[..at] { used.has(done.id) }

    used.add(item.id)
    latest[item.id.kind] = max(latest.get(item.id.kind) else 1, item.id.number)
  }

  var numbers = Map<Item, Id>(), holders = Map<Id, Item>()
  for item in items {
    invariant every other in items { used.has(other.id) }
    invariant every done, id in numbers { holders.get(id) == done and used.has(id) }
    invariant every id, holder in holders { numbers.get(holder) == id }
    invariant every done, id in numbers {
      id == done.id or every other in items { other.id != id }
    }

    invariant changes_only_collisions(numbers)

    if dropped.has(item) or numbers.has(item) { continue }

    var id = item.id
    if holders.has(id) {
      id = next_unused(used, id.kind, latest[id.kind])
      latest[id.kind] = id.number
      used.add(id)
    }

    holders[id] = item
    numbers[item] = id
  }

  numbers
}

pub spec fn is_one_to_one(numbers: Map<Item, Id>) -> Bool {
  every a, a_id in numbers {
    every b, b_id in numbers { a == b or a_id != b_id }
  }
}

pub spec fn changes_only_collisions(numbers: Map<Item, Id>) -> Bool {
  every item, id in numbers {
    id == item.id
      or any other, kept in numbers { other != item and other.id == item.id and kept == item.id }
  }
}

// Counts up from `after`, and starts again from 1 when the numbers get too long for a field.
fn next_unused(used: Set<Id>, kind: Kind, after: IdNumber) -> Id {
  claim if succeeds { result.kind == kind and not used.has(result) }

  // It only gives up if every number of that kind is in use.
  claim if fails {
    every number: IdNumber { used.has(Id { kind, number }) }
  }

  for step in 0..ids.max_number {
    invariant every number: IdNumber {
      if after < number <= after + step or number + ids.max_number <= after + step {
        used.has(Id { kind, number })
      }
    }

    id = Id { kind, number: (after + step) % ids.max_number + 1 }
    if not used.has(id) { return id }
  }

  fail OutOfNumbers { kind }
}
