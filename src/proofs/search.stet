// Lemmas on what the search has accepted.
part of search

// No square has two survivors.
spec fn are_apart(survivors: [Survivor]) -> Bool {
  every one in survivors, other in survivors { one.at != other.at or one == other }
}

proof fn nothing_disagrees_at_first(survivors: [Survivor], trivial: Group) {
  require are_apart(survivors)
  require trivial.lattice.repeats.is_empty(), trivial.moves == [Move {}]
  claim survivors.count(survivor => disagrees(survivor, trivial, survivors)) == 0

  prove every survivor in survivors { not disagrees(survivor, trivial, survivors) } by {
    prove every color: Color {
      ballots_for(survivor.at, trivial, survivors).has(color) == (color == survivor.color)
    } by {
      prove every other: Point {
        trivial.relates(survivor.at, other) == (survivor.at == other)
      }
    }
  }
}

proof fn one_more_repeat(
  listed: [Symmetry],
  known: Lattice,
  added: Symmetry,
  finer: Lattice,
  survivors: [Survivor],
  limits: Limits,
) {
  require are_repeats_of(listed, known, survivors, limits), finer.joins(known, added.move.shift)
  require added.move.turn is :upright, added.is_grounded(known, survivors, limits)
  claim are_repeats_of(listed + [added], finer, survivors, limits)

  joining_keeps_steps(known, shifts_of(listed), added.move.shift, finer)
}
