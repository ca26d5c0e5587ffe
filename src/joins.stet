// What was joined to what. Points and sets have a type each, so one can't be passed for the other.
import ./ids { Item }

pub data Joins<Of> {
  // Each thing that gives way, with the one that takes its place.
  survivors: Map<Item, Item> = Map(),
}

pub type Points {}
pub type Sets {}

pub type PointJoins = Joins<Points>
pub type SetJoins = Joins<Sets>

// Returns what stands for `item` in the joined deck, which is itself unless it gave way.
pub fn Joins.survivor(self, item: Item) -> Item {
  claim result == @becomes(item)

  @survivors.get(item) else item
}

pub fn Joins.is_empty(self) -> Bool { @survivors.is_empty() }

// Returns all that's joined, whether it gives way or stands for others.
pub fn Joins.all_joined(self) -> Set<Item> { Set.of(@survivors.keys() + @survivors.values()) }

// Claims use this in place of `survivor`, so that they can't share a slip in it.
pub spec fn Joins.becomes(self, item: Item) -> Item { @survivors.get(item) else item }

pub spec fn Joins.makes_one(self, a: Item, b: Item) -> Bool { @becomes(a) == @becomes(b) }
