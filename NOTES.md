# Notes

README.md explains the words that are used here.

## Rules that must always hold

In each part, where a chart with no part lines is one part:

1. A square that survived keeps its color, even when all of its copies say otherwise. It's marked
   whenever it disagrees with them.
2. A missing square gets a color only if that color has more votes than any other. With no votes,
   or a tie, it stays unknown.
3. No square of a recurring detail is ever outvoted or marked as disagreeing, whatever the allowance.
   A chart is refused if that would happen in a plain part, whose tile is one square.
4. The generating patch is made of the part's own squares, one from each family that has any, and
   none to spare. All of a plain part's squares are one family.

In a patterned part:

5. No symmetry is accepted on less evidence than was asked for, and all of them together leave no
   more squares disagreeing than were allowed.
6. Where the part has more than stripes, no symmetry is accepted on its stripes alone.
7. The repeats are the shortest that fit and keep the recurring details.
8. No more mirrors, rotations or sliding reflections would fit along with those that were accepted,
   whether alone or together.
9. On an all-over floor, a mirror, rotation or sliding reflection that rings a further stone never
   shuts out those that ring none. A further stone is one that the repeats alone don't ring.

In a plain part:

10. All that is filled is of one color. If one surviving color is commoner than any other, every hole
    and added square takes it, whatever `--evidence` and `--mismatches` are.

On the whole floor:

11. Only survivors of its own part vote on a square. Changing one part's colors, or calling it plain,
    never changes how another is mended, unless the chart is then refused.
12. A `.` is never filled, counted as a hole, or put in a patch.
13. `-o` never replaces the chart that was read, unless it was altered on the way in. So it can't name
    the chart's file. If the chart comes on standard input, even as /dev/stdin, or through a named
    pipe, nor can it name a file with the same bytes, or one of the same size that can't be read. That
    exits with 2, and is checked before the chart's mistakes.

## Other rules

### Reading a chart

- Rows have to be of equal length, and a letter can be given only one paint.
- Any line with a `:`, other than a comment, is a part line. Its words are `rows` and then `columns`,
  in small letters, each with both ends of its range, or else just `plain`. Spaces round its words and
  marks don't matter.
- A name's letters are A to Z, and capitals differ, so `Rest` isn't `rest`.
- A rectangle may cover a `.`, which stays out of the part. A name that's left with only dots has no
  squares, and nor has `rest` if a line names it and nothing is left for it.
- A chart of only dots is refused as having no squares, whatever its part lines claim.

### Evidence

- The default evidence and the default allowance are both rounded up.
- A symmetry's overlap counts the squares of stripes, but not a square that lands on itself or on its
  own repeat.
- Bare ground isn't evidence by itself. Apart from their commonest color, the squares that land on
  survivors have to number at least half of what that much evidence would hold on average.
- Rows and columns are judged for stripes apart, and a symmetry has to pass for both, even where
  every row is a stripe and only some columns are. For this, a square counts even if it lands on
  another color.
- Once a repeat is known, a further symmetry is refused, whatever the allowance, if it matches up two
  different colors that have each survived in at least two repeats, with none against them.
- A symmetry that swaps colors, such as black and white, isn't looked for.

### The order of the search

- Of two repeats of equal length, the one nearer to horizontal is tried first, and then the one that
  goes right. A repeat's overlap can differ by which way it goes, so where down or right has too
  little, the reverse is tried, and the report then says "up" or "left".
- Each time a repeat is accepted, all the steps are tried again with its help. A shorter one that now
  fits takes the place of a repeat that it accounts for.
- The other symmetries are tried in order of how many squares agree with them, first alone and then
  together, since a second mirror can break the ties that one alone makes. For rule 9, an all-over
  floor has two such rounds.
- A symmetry is accepted along with all that it implies, or not at all. It's refused if it implies a
  repeat that wasn't accepted, as two parallel mirrors do.

### Starting again for a detail

- Details are judged by the tile that the search ends with, so three strays in one row of an all-over
  floor are no detail. If it loses one, the search starts again. The details of every tile that was
  given up are all kept, along with those of the final one, even if that refuses longer repeats.
- If the repeats that were found leave squares disagreeing, and twice the allowance would lead on to a
  finer tile that loses a detail, then that tile's details are kept too.
- When the search starts again, two repeats are better than one, and of two pairs, the better is the
  one whose longer repeat is shorter. Among equals, the first found stays. Once some repeat keeps the
  details, no first repeat is tried that's more than four times the old tile's shorter side.
- By itself, the first repeat of a pair may leave a detail tied or outvoted, if the second mends that
  and the first is at most four times the old tile's longer side.

### Plain parts

- A `plain` line counts like any part line for the order of the parts, for the line that's blamed when
  a name has no squares, and for making `--extend` 0 by default.
- Details in plain parts are looked for after all other mistakes. The first such part in the parts'
  order is blamed, with the first square of a detail, in reading order, that would disagree.
- The warning that a part is nearly all one color goes by the chart alone, whatever the options.

### The margin

- The margin loses any outer row or column in which no square gets a vote from the part that it joined.
  So a border grows only along its length, unless a symmetry carries it past its own edge. The chart
  itself is never trimmed.
- `--extend` has no upper limit, and added squares are never counted as holes.

### The report and the picture

- Every number is written in plain digits, with no commas: in the report, the picture and errors.
- A chart with no symmetry isn't an error: it's drawn as it is, and the exit code is 0.
- A chart with a `.` and no part lines is mended as the one part `rest`, but its report has no heading
  and no "In all" line, and its picture names no part.
- A patch grows from a place on its own part, so it keeps to one of the part's pieces where it can. A
  plain part's is a survivor of its commonest color, if it has such a color.
- An axis or a center isn't drawn on the very edge of its part, where it would touch another or a `.`.
