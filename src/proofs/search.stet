// Lemmas on what the search has accepted.
part of search

proof fn nothing_disagrees_at_first(chart: Chart, survivors: [Survivor], plain: Group) {
  require chart.is_listed_by(survivors)
  require plain.lattice.repeats.is_empty(), plain.moves == [Move {}]
  claim survivors.count(survivor => disagrees(survivor, plain, survivors)) == 0

  prove every survivor in survivors { not disagrees(survivor, plain, survivors) } by {
    prove every color: Color {
      ballots_for(survivor.at, plain, survivors).has(color) == (color == survivor.color)
    } by {
      every_survivor_votes(chart, survivors, plain, survivor.at, color)
      prove every other: Point { plain.relates(survivor.at, other) == (survivor.at == other) }
    }
  }
}

proof fn one_more_repeat(
  listed: [Symmetry],
  known: Lattice,
  added: Symmetry,
  finer: Lattice,
  survivors: [Survivor],
  limits: Limits,
) {
  require are_repeats_of(listed, known, survivors, limits), finer.joins(known, added.move.shift)
  require added.move.turn is :upright, added.is_grounded(known, survivors, limits)
  claim are_repeats_of(listed + [added], finer, survivors, limits)

  joining_keeps_steps(known, shifts_of(listed), added.move.shift, finer)
}
