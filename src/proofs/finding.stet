// Why the listed repeats still make the lattice after one more is accepted.
part of finding

pub proof fn one_more_repeat(
  listed: [Symmetry],
  known: Lattice,
  added: Symmetry,
  finer: Lattice,
  survivors: [Survivor],
  limits: Limits,
) {
  require are_repeats_of(listed, known, survivors, limits), finer.joins(known, added.move.shift)
  require added.move.turn is :upright, added.is_grounded(known, survivors, limits)
  claim are_repeats_of(listed + [added], finer, survivors, limits)

  joining_keeps_steps(known, shifts_of(listed), added.move.shift, finer)
}
