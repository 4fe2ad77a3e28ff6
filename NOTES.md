# Notes

## Open questions

- **Should a mirror that only a border's stripes support be accepted?** Here it is, if they are 30%
  of the squares and of two colors. An undamaged border with the rows `kkkk`, `aaaa`, `kkkk`, `rbww`,
  `rrwb` and `wrrw`, each five times over, is called p11g and gains a reflected copy of its motif
  above the stripes, with no square marked. `--evidence 61` refuses it. Asking for evidence from the
  motif itself would stop that, but would also refuse some true mirrors where little is left.
- **How much evidence is enough, and how many mismatches are allowed?** SPEC.md gives no numbers, so
  both are options. By default a symmetry has to overlap 30% of the surviving squares, and at
  least 6. One square may disagree for each 20 survivors, rounded up, that aren't of the commonest
  color.
- **Is a mismatch a pair of squares, or a square?** Here it's an original square that its relatives
  outvote or tie with, so the allowance is also the most squares that can be marked as disagreeing.
- **Should a short repeat that nearly fits beat a longer one that fits exactly?** Here it does, as
  SPEC.md asks for the shortest that fits. If every fourth star has a different center, the first
  repeat may be one star long, and those centers are then marked as disagreeing, and outvoted where
  they are lost. `--mismatches 0` finds the longer repeat. In the same way, the sides of a thin frame
  around a large floor can be outvoted, and their holes filled with the floor's pattern.
- **Should a repeat be accepted if it only fits with the help of a later symmetry?** Here it isn't,
  as SPEC.md has the repeats found first, and trying every pair of them would be slow. A floor of
  two tiles each way with one stray square needs `--mismatches 2`, because the first repeat alone
  makes a tie, though only one square disagrees in the end. By default, a small one is called
  a medallion.
- **Should the generating patch avoid squares that disagree?** Here it's chosen by position alone, so
  it can hold a wrong stone, ringed and with the vote in its corner. README.md's `abcabcaxcab?` gives
  the patch `cax`. A sound copy could stand in for it, but the patch might then be in pieces.
- **How large a floor has to be quick?** Every step and center is tried in turn, so a medallion of
  300 by 300 takes over a minute, and doubling its side takes about 16 times as long.

## Rules that must always hold

1. A square that survived keeps its color, even when all of its copies say otherwise.
2. Every surviving square that disagrees with its copies is marked.
3. A missing square gets a color only if that color has more votes than any other. With no votes,
   or a tie, it stays unknown.
4. No symmetry is accepted on less evidence than was asked for, and all of them together leave no
   more squares disagreeing than were allowed.
5. The repeats are the shortest that fit.
6. The generating patch has one square from each family of related squares on the chart, and none
   to spare.
7. No more mirrors, rotations or sliding reflections would fit along with those that were accepted,
   whether alone or together.

## Other rules

- Once a repeat is known, a further symmetry is refused, whatever the allowance, if it matches up two
  different colors that have each survived in at least two repeats, with none against them.
- A symmetry's overlap is the surviving squares that it lays on another survivor, or on a known
  repeat of one. A square that lands on itself, or on its own repeat, isn't counted.
- A symmetry that takes every square to one of its own repeats needs no evidence of its own.
- Plain ground isn't evidence by itself. Apart from their commonest color, the squares that land on
  survivors have to number at least half of what that much evidence would hold on average.
- Of two repeats of equal length, the one nearer to horizontal is tried first, and then the one that
  goes right. A repeat's overlap can differ by which way it goes, so where down or right has too
  little, the reverse is tried, and the report then says "up" or "left".
- Each time a repeat is accepted, all the steps are tried again with its help. A shorter one that now
  fits takes the place of a repeat that it accounts for, and the report lists both, in the order found.
- The other symmetries are tried in order of how many squares agree with them, first
  alone and then together, since a second mirror can break the ties that one alone makes.
- A symmetry is accepted along with all that it implies, or not at all. It's refused if it implies a
  repeat that wasn't accepted, as two parallel mirrors do.
- Symmetries keep colors as they are. One that swaps black and white isn't looked for.
- Only original squares vote, once each. In a tie, all of the family's survivors disagree.
- The margin loses any outer rows and columns that no vote reaches, so a border grows only along its
  length, unless a symmetry carries it past its own edge. The chart itself is never trimmed.
  `--extend` has no upper limit.
- A chart with no symmetry isn't an error: it's drawn as it is, and the exit code is 0.
- Rows have to be of equal length, and a letter can be given only one paint.
- `-o` can't name the chart's file, even if that's read as standard input. A chart that comes through
  a pipe has no file to compare.
