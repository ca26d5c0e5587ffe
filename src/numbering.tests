fn point(deck: Size, number: IdNumber) -> Item { Item { deck, id: Id { kind: :point, number } } }

fn new_numbers(items: [Item], dropped: Set<Item> = Set()) -> List<Int> {
  assign(items, dropped).values().map(id => Int(id.number))
}

test "the first deck keeps a number, and the others count on from the highest in any deck" {
  expect new_numbers([point(0, 1), point(0, 2), point(1, 2), point(1, 3), point(2, 2), point(2, 9)])
    == [1, 2, 10, 3, 11, 9]
}

test "different kinds don't collide" {
  expect new_numbers([point(0, 1), Item { deck: 1, id: Id { kind: :element, number: 1 } }])
    == [1, 1]
}

test "after the highest number that fits, the gaps are used" {
  expect new_numbers([point(0, 1), point(0, 99_999_998), point(1, 1), point(2, 1), point(2, 2)])
    == [1, 99_999_998, 99_999_999, 3, 2]
}

test "a point that's joined to another collides with nothing" {
  dropped = Set.of([point(1, 5)])
  expect new_numbers([point(0, 1), point(1, 5), point(2, 5)], dropped) == [1, 5]
}
