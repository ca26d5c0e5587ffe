// The identifiers that cards define and refer to.

pub const max_number = 99_999_999  // The largest that fits a narrow field.
pub type IdNumber = Int where 1 <= it <= max_number

// Returns those of the sorted numbers that `first THRU last` stands for.
pub fn in_range(sorted: [IdNumber], first: IdNumber, last: IdNumber) -> [IdNumber] {
  rest = sorted[sorted.partition_point(number => number < first)..]
  rest[..rest.partition_point(number => number <= last)]
}

// Each kind is numbered by itself, so point 1 and element 1 don't collide. Several cards may add
// to one set, but anything else is defined by just one.
pub table Kind | noun: Str = name | is_set: Bool = false {
  point
  element
  property
  material
  frame        | "coordinate system"
  load         | "load set"       | true
  constraint   | "constraint set" | true
}

pub data Id { kind: Kind, number: IdNumber }

pub fn Id.describe(self) -> Text { "{@kind.noun} {@number}" }

// Something in one of the decks. They're counted from 0, in the order that they were given.
pub data Item { deck: Size, id: Id }
