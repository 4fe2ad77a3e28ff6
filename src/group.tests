import ./samples { group_of, move_of }

test "two mirrors at 45 degrees bring in all eight turns" {
  group = group_of([], [move_of(:flip_vertical, 4, 0), move_of(:flip_falling, 0, 0)])
  expect Turn.all.all(turn => group.has_turn(turn))
  expect group.moves.all(move => move.apply(Point { x: 2, y: 2 }) == Point { x: 2, y: 2 })
}

test "a move is refused if it would bring in a repeat" {
  expect group_of([], [move_of(:flip_vertical, 4, 0)]).with_move(move_of(:flip_vertical, 8, 0))
    is none
  expect group_of([]).with_move(move_of(:flip_horizontal, 3, 0)) is none
  expect group_of([(6, 0)]).with_move(move_of(:flip_horizontal, 2, 0)) is none
  expect group_of([(6, 0)]).with_move(move_of(:flip_horizontal, 3, 0)) is not none
  expect group_of([(6, 0)]).with_move(move_of(:clockwise, 0, 0)) is none
}

test "a family is the same from each of its members" (x: i8, y: i8) {
  group = group_of([(6, 0), (0, 6)], [move_of(:clockwise, 0, 0), move_of(:flip_vertical, 3, 3)])
  point = Point { x, y }
  for move in group.moves {
    expect group.family(move.apply(point).plus(Point { x: -6, y: 12 })) == group.family(point)
  }
}

test "unrelated squares are in different families" {
  group = group_of([(4, 0)], [move_of(:flip_vertical, 0, 0)])
  families = List.filled_by(8, x => group.family(Point { x, y: 0 }).x)
  expect families == [0, 1, 2, 1, 0, 1, 2, 1]
}
