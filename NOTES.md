# Notes

## Open questions

None.

## Rules that must always hold

Rules 1 to 9 hold in each part. A chart with no part lines is one part. A plain part isn't searched,
so it has no symmetries or repeats for rules 4, 5, 7 and 8 to be about. All of its squares are one
family, and its tile is one square.

1. A square that survived keeps its color, even when all of its copies say otherwise.
2. Every surviving square that disagrees with its copies is marked.
3. A missing square gets a color only if that color has more votes than any other. With no votes,
   or a tie, it stays unknown.
4. No symmetry is accepted on less evidence than was asked for, and all of them together leave no
   more squares disagreeing than were allowed.
5. The repeats are the shortest that fit, and keep the recurring details.
6. A part's generating patch is made of its own squares, one from each family of related squares
   that has any, and none to spare.
7. No more mirrors, rotations or sliding reflections would fit along with those that were accepted,
   whether alone or together.
8. Where a chart has more than stripes, no symmetry is accepted on its stripes alone.
9. No square of a recurring detail is ever outvoted or marked as disagreeing, whatever the allowance.
   A chart is refused if that would happen in a plain part.
10. Only survivors of its own part vote on a square, and changing colors in one part never changes
    how another is mended, unless the chart is then refused.
11. A `.` is never filled, counted as a hole, or put in a patch.
12. All that is filled in a plain part is of one color. If one of its surviving colors is commoner
    than any other, every hole and added square takes it, whatever `--evidence` and `--mismatches` are.
13. Calling one part plain never changes how another is mended, unless the chart is then refused.
14. On an all-over floor, a mirror, rotation or sliding reflection that rings a further stone never
    shuts out those that ring none. A further stone is one that the repeats alone don't ring.
15. `-o` never replaces the chart that was read, unless it was altered on the way in.

## Other rules

- A mismatch is a square, and not a pair: an original square that its relatives outvote or tie with.
- The default evidence and the default allowance are both rounded up.
- Once a repeat is known, a further symmetry is refused, whatever the allowance, if it matches up two
  different colors that have each survived in at least two repeats, with none against them.
- Details are judged by the tile that the search ends with, so three strays in one row of an all-over
  floor are no detail. If it loses one, the search starts again. The details of every tile that was
  given up are all kept, along with those of the final one, even if that refuses longer repeats.
- If the repeats that were found leave squares disagreeing, and twice the allowance would lead on to a
  finer tile that loses a detail, then that tile's details are kept too.
- When the search starts again, two repeats are better than one, and of two pairs, the better is the
  one whose longer repeat is shorter. Among equals, the first found stays. Once some repeat keeps the
  details, no first repeat is tried that's more than four times the old tile's shorter side.
- By itself, the first repeat of a pair may leave a detail tied or outvoted, if the second mends that
  and the first is at most four times the old tile's longer side.
- A symmetry's overlap is the surviving squares that it lays on another survivor, or on a known
  repeat of one. A square that lands on itself, or on its own repeat, isn't counted.
- A symmetry that takes every square to one of its own repeats needs no evidence of its own.
- Plain ground isn't evidence by itself. Apart from their commonest color, the squares that land on
  survivors have to number at least half of what that much evidence would hold on average.
- Rows and columns are judged for stripes apart, and a symmetry has to pass for both, even where
  every row is a stripe and only some columns are. For this, a square that lands on itself counts,
  and so does one that lands on another color. Overlaps still count the stripes.
- Of two repeats of equal length, the one nearer to horizontal is tried first, and then the one that
  goes right. A repeat's overlap can differ by which way it goes, so where down or right has too
  little, the reverse is tried, and the report then says "up" or "left".
- Each time a repeat is accepted, all the steps are tried again with its help. A shorter one that now
  fits takes the place of a repeat that it accounts for, and the report lists both, in the order found.
- The other symmetries are tried in order of how many squares agree with them, first
  alone and then together, since a second mirror can break the ties that one alone makes. Where there
  are two repeats, that's done twice: for those that ring no further stone, and then for any that fit.
- A symmetry is accepted along with all that it implies, or not at all. It's refused if it implies a
  repeat that wasn't accepted, as two parallel mirrors do.
- Symmetries keep colors as they are. One that swaps black and white isn't looked for.
- Only original squares vote, once each. In a tie, all of the family's survivors disagree.
- The margin loses any outer rows and columns that no vote reaches, so a border grows only along its
  length, unless a symmetry carries it past its own edge. The chart itself is never trimmed.
  `--extend` has no upper limit.
- Every number is written in plain digits, with no commas: in the report, the picture and errors.
- A chart with no symmetry isn't an error: it's drawn as it is, and the exit code is 0.
- Rows have to be of equal length, and a letter can be given only one paint.
- `-o` can't name the chart's file. If the chart comes on standard input, even as /dev/stdin, or
  through a named pipe, nor can it name any file with the same bytes. That's checked before the
  chart's mistakes, and a file of the same size that can't be read is left alone too, with exit code 2.
- Any line with a `:`, other than a comment, is a part line. Its words are `rows` and then `columns`,
  in small letters, each with both ends of its range, or else just `plain`. Spaces round its words and
  marks don't matter.
- A `plain` line counts like any part line for the order of the parts, for the line that's blamed when
  a name has no squares, and for making `--extend` 0 by default.
- Details in plain parts are looked for after all other mistakes. The first such part in the parts'
  order is blamed, with the first square of a detail, in reading order, that would disagree.
- The warning that a part is nearly all one color goes by the chart alone, whatever the options.
- A name's letters are A to Z, and capitals differ, so `Rest` isn't `rest`.
- A rectangle may cover a `.`, which stays out of the part. A name that's left with only dots has no
  squares, and nor has `rest` if a line names it and nothing is left for it. Both are mistakes.
- A chart of only dots is refused as having no squares, whatever its part lines claim.
- A chart with a `.` and no part lines is mended as the one part `rest`, but its report has no heading
  and no "In all" line, and its picture names no part.
- An added square's nearest square may be a `.`. An outer row or column of the margin stays only if
  one of its squares gets a vote from the part that it joined. Added squares are never counted as holes.
- A patch grows from a place on its own part, so it keeps to one of the part's pieces where it can.
- A plain part's patch is a survivor of its commonest color, if it has such a color.
- An axis or a center isn't drawn on the very edge of its part, where it would touch another or a `.`.
