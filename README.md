# Mend a Repeating Pattern

Give it a chart of a damaged floor. It finds the shortest repeats, then the mirrors, rotations and
sliding reflections, and lets the squares that they relate vote on each missing color. It writes an
SVG of the mended and extended floor, with its axes, its smallest generating patch and any original
squares that disagree.

Build it with `stet build`, which writes tmp/main.

    tmp/main examples/stars.txt -o tmp/stars.svg      # an all-over pattern, with two wrong stones
    tmp/main examples/meander.txt -o tmp/meander.svg  # a border
    tmp/main examples/whirl.txt -o tmp/whirl.svg      # a medallion
    echo 'abcabcaxcab?' | tmp/main --text --extend 3

The last one prints `abcabcabcaxcabcabc`, and this report on standard error:

    Border, p1 (a symmetry has to overlap 6 squares)
      Repeat, 3 right: overlaps 8 squares
    Generating patch: 3 squares
    Filled 1 of 1 hole
    Extended from 12 x 1 to 18 x 1
    Disagreeing squares: 1 (up to 1 allowed)
      Row 1, column 8 is x, but the vote is for b

## Charts and options

A chart has a line for each row, with a letter for each color (`a` and `A` differ) and `?` for each
missing square. Spaces, blank lines and lines that begin with `#` are ignored. A line such as
`r = #8c2f22` chooses a letter's paint.

| Option | What it sets | Default |
|-|-|-|
| `-o FILE` | where to save the result | standard output |
| `--text` | letters, as in a chart, and not SVG | |
| `--extend N` | how many squares to add on each side, as far as any votes reach | 4 |
| `--evidence N` | the fewest surviving squares that a symmetry has to overlap | 30% of them, and at least 6 |
| `--mismatches N` | the most surviving squares that may disagree, in all | 1 for each 20 that aren't of the commonest color |

If it finds too little, lower `--evidence` or raise `--mismatches`. If the ringed squares form a
pattern of their own, they are part of the design: use `--mismatches 0`. It exits with 1 for a
mistake in the chart, and with 2 for a bad option or a file that it can't read or write.

A repeating floor of 1,000 by 1,000 takes about 3 seconds. One with no repeat is slower: a second
or two at 100 by 100, and about 20 at 200 by 200.

## What's proved

These hold for every chart, in every run that finishes. Overflow and indexes are checked as it runs.

- Every surviving square is on the mended floor in its own color. It counts as disagreeing exactly
  when that color didn't win its vote.
- Each square that is put to the vote counts once, in its own family of related squares. A missing
  square gets a color exactly when that color has more votes than any other, so a tie or no votes
  leaves it unknown.
- Each overlap that is listed for a symmetry is at least `--evidence`. If any symmetry is accepted,
  the count of squares that disagree is at most `--mismatches`.

## What's only tested

- Which squares are related, that every survivor is put to the vote, how overlaps and mismatches are
  counted, which symmetries follow from the repeats alone, that the repeats are the shortest that
  fit, and that the patch has exactly one square from each family. These are compared with a slow
  model on small random charts.
- That the symmetries are found and named correctly. Damaged floors of all 12 wallpaper groups, 7
  frieze groups and 6 point groups that fit a square grid are mended, and compared with their designs.
- Reading the chart, and writing the floor and its marks as SVG, as letters and in the report.

Nothing can show that a symmetry which fits the remains was the maker's. With half of a small floor
gone, a chance one is sometimes accepted, so read the report's overlaps.
