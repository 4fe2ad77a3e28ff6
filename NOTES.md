# Notes

## Open questions

- **How much evidence is enough, and how many mismatches are allowed?** SPEC.md gives no numbers, so
  both are options. By default a symmetry has to overlap 30% of the surviving squares, and at
  least 6. One square may disagree for each 20 survivors, rounded up, that aren't of the commonest
  color. A design that is nearly symmetric on purpose needs `--mismatches 0`.
- **Is a mismatch a pair of squares, or a square?** Here it's an original square that its relatives
  outvote or tie with, so the allowance is also the most squares that can be marked as disagreeing.

## Rules that must always hold

1. A square that survived keeps its color, even when all of its copies say otherwise.
2. Every surviving square that disagrees with its copies is marked.
3. A missing square gets a color only if that color has more votes than any other. With no votes,
   or a tie, it stays unknown.
4. No symmetry is accepted on less evidence than was asked for, and all of them together leave no
   more squares disagreeing than were allowed.
5. The repeats are the shortest that fit.
6. The generating patch yields every square that got a vote, and has no square to spare.

## Other rules

- Once a repeat is known, a further symmetry is refused, whatever the allowance, if it matches up two
  different colors that have each survived in at least two repeats, with none against them.
