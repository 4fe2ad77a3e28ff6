# Mend a Repeating Pattern

Give it a chart of a damaged floor. It finds the shortest repeats, then the mirrors, rotations and
sliding reflections, and lets the squares that they relate vote on each missing color. It writes an
SVG of the mended and extended floor, with its axes, its smallest generating patch and any original
squares that disagree.

Build it with `stet build`, which writes tmp/main.

    tmp/main examples/stars.txt -o tmp/stars.svg      # an all-over pattern, with two wrong stones
    tmp/main examples/meander.txt -o tmp/meander.svg  # a border
    tmp/main examples/whirl.txt -o tmp/whirl.svg      # a medallion
    tmp/main examples/room.txt -o tmp/room.svg        # a room, with a border, a field and a panel
    echo 'abcabcaxcab?' | tmp/main --text --extend 3

The last one prints `abcabcabcaxcabcabc`, and this report on standard error:

    Border, p1 (a symmetry has to overlap 6 squares)
      Repeat, 3 right: overlaps 8 squares
    Generating patch: 3 squares
    Filled 1 of 1 hole
    Extended from 12 x 1 to 18 x 1
    Disagreeing squares: 1 (up to 1 allowed)
      Row 1, column 8 is x, but the vote is for b

## Charts and options

A chart has a line for each row, with a letter for each color (`a` and `A` differ) and `?` for each
missing square. A `.` is a place with no floor, as at a pillar or in an L-shaped room: it isn't a
hole, and stays blank. Spaces, blank lines and lines that begin with `#` are ignored. A line such as
`r = #8c2f22` chooses a letter's paint.

| Option | What it sets | Default |
|-|-|-|
| `-o FILE` | where to save the result | standard output |
| `--text` | letters, as in a chart, and not SVG | |
| `--extend N` | how many squares to add on each side, as far as any votes reach | 4, or 0 if the chart has part lines or a `.` |
| `--evidence N` | the fewest surviving squares that a symmetry has to overlap | 30% of them, and at least 6 |
| `--mismatches N` | the most surviving squares that may disagree, in all | 1 for each 20 that aren't of the commonest color |

The report lists the symmetries in the order found. Where holes hide a short repeat, a longer one
may come first, and lend it the evidence. The picture's heading has just the final repeats. On an
all-over floor, the mirrors, rotations and sliding reflections that ring no further stone are taken
first, and the others only if they fit along with those.

If it finds too little, lower `--evidence` or raise `--mismatches`. Each repeat has to fit before
anything more is looked for, so where a floor repeats only twice, allow two mismatches for each stray
square: it ties with its one copy, and both count. If the ringed squares form a pattern of their
own, they may be part of the design (see Limits): lower `--mismatches`.

It exits with 1 for a mistake in the chart, and with 2 for a bad option or a file that it can't read
or write. It also exits with 2 if `-o` names the chart's file, or one with exactly the bytes that came
on standard input or through a pipe. A chart that's altered on the way in, as by `sed`, isn't protected.

A floor of 1,000 by 1,000 takes about 3 seconds if its tile is 20 squares wide, and a minute and a
half if it's 200. One where no repeat fits is slower: a second or two at 100 by 100, about 20 at 200
by 200, and over a minute at 300 by 300. Giving up repeats for a detail takes more searches: about 6
seconds in all for that first floor if its centers alternate, and 20 if every fourth differs. It's
slower still with a very low `--evidence`, where many steps fit by chance.

## Dividing a floor into parts

Few floors are one pattern from wall to wall. A line such as `field: rows 5-32, columns 5-44`,
anywhere in the chart, gives that rectangle to the part called `field`. Rows and columns count from
1, ends included, and a name is one word of letters and digits. Where rectangles overlap, the later
line wins. Lines with the same name make one part, even if its pieces don't touch. Squares that no
line claims belong to the part `rest`, which lines may name too.

examples/room.txt is 48 squares wide and 36 high, with a patterned border 4 squares deep. It's
divided from the walls inward, so that each line takes its share from those before it:

    corners: rows 1-36, columns 1-48
    ends: rows 1-36, columns 5-44
    sides: rows 5-32, columns 1-48
    field: rows 5-32, columns 5-44
    panel: rows 12-25, columns 18-31

That leaves `corners` with just the four corners, `ends` with the top and bottom of the border, and
`sides` with its left and right. Such a border mends best this way, with each pair of opposite sides
as a part, and the corners as another. A side repeats only along its own length, and its opposite
lends it votes.

Each part is mended as if it were a chart by itself: the smallest rectangle round it, with all other
squares missing. So stripes, details and the default limits are judged within the part, and
`--evidence` and `--mismatches` apply to each part separately. A part with no symmetry keeps its
holes. With `--extend`, each added square goes with the nearest square of the chart: it joins that
part, or is `.` too.

The report has a section for each part, with rows and columns numbered as in the whole chart, and
ends with a line such as `In all: filled 316 of 316 holes, disagreeing squares: 1`. The picture
outlines and names the parts, and draws axes and centers only on their own part. So a mirror that
runs between two opposite sides isn't drawn. Below the floor, each part has a card with its kind of
pattern, its repeats, where it lies and, if it has any symmetry, its generating patch. Where a patch
is in pieces, the card draws them closer together.

It's a mistake if a part line is malformed, a range runs backwards or off the chart, or a name ends
up with no squares. The message gives the line's number.

A part takes time by the rectangle round it. A room like this one, but 1,000 by 1,000, takes about 8
seconds, or 40 if its border is left in one piece.

## Plain parts

Bands, thresholds and corner stones are often of one color, with a few odd stones from old repairs.
The search does badly there: the odd stones soon pass the allowance, and four one-square corners are
too little evidence. If you can see that a part was laid in one color, say so with a line such as
`band: plain`, and leave the limits as they are for the patterned parts.

    band: rows 1-1, columns 1-14
    band: plain
    k?k??k?kxkk?kk
    abcabcabcabcab

The line claims no squares, so it may stand anywhere and be repeated. It counts as naming the part,
and `rest: plain` can be a chart's only part line. The band above is reported like this:

    Part band
    Plain
    Generating patch: 1 square
    Filled 5 of 5 holes
    Disagreeing squares: 1
      Row 1, column 9 is x, but the vote is for k

A plain part isn't searched, and `--evidence` and `--mismatches` don't apply to it. Its holes, and any
squares that `--extend` adds to it, take its commonest surviving color. Survivors of other colors stay
as they are, and are listed and ringed, however many there are. In the picture it has no axes or
centers, and its card says `Plain`.

If two colors tie for commonest, or nothing of the part survives, its holes stay `?`. After a tie, all
of its survivors are ringed.

A plain part's tile is one square, so a dot in every second, third or fourth square can be a recurring
detail (see below). If a square of one would be ringed, the chart has a mistake, and nothing is
written. The message gives the part's first `plain` line, and one such square:

    mend: line 1: the part rest isn't plain, as a detail recurs at row 1, column 4

Don't use the line where dots at wider spacing are part of the design. They would be ringed, and the
lost ones filled with the ground.

Without the line, a few odd stones can pass for sparse dots and be copied into holes, and the search
can take minutes. So if at least nine in ten of a part's survivors have one color, but not all, and a
`plain` line for it wouldn't be refused, there's a warning on standard error:

    Part band is nearly all k. If it was laid in one color, add the line "band: plain".

The warnings come before any part is searched, in the parts' order, and don't change the answer. A
chart with no part lines is `rest`, and a chart that's refused gets none.

## Details that recur

Look at one place in every tile, or in every second, third or fourth (both ways, on an all-over
floor). If it has survived there at least three times, always in the same color, it's a *recurring
detail*. No symmetry may leave a square of one disagreeing, whatever `--mismatches` allows. So where
tile centers alternate, the repeat of one tile is given up for the shortest repeats that keep them,
and isn't listed. Stray stones are still outvoted and ringed.

## Stripes

A row is a *stripe* if at least nine in ten of its survivors have one color. If any row with
survivors isn't a stripe, then every symmetry, repeats included, has to lay a survivor of such a row
on a survivor, or on a known repeat of one. The same goes for columns. So a border's stripes can't
reflect it, or make it repeat sideways, by themselves.

## Limits

- A detail can be outvoted like a stray if it survived only twice, comes at wider spacing, or has a
  stray among its copies. So can one in every second tile across and every third down. Its holes are
  then filled wrongly, which is common on a floor of only four or five tiles a side. And three strays
  of one color can pass for a detail.
- A dot in every fifth square or wider, on stripes or a checkerboard, can be ringed and lost.
  `--mismatches 0` keeps it on a sound floor.
- A shorter repeat that rings a sound stone beats a longer exact one.
- A stray among a long repeat's few copies can be copied, unringed.
- With three quarters of a floor lost, the default evidence may find nothing, so lower `--evidence`.
- A tile is known only by repeats that fit, or nearly do. So a small floor, about 1 in 100 of those
  tried with four or five tiles a side, can have a detail ringed because its tile was never found.
- The longer repeats need their evidence as always, and can't leave a stray tied with a square of a
  detail. So a floor that holds them only about twice may be called a border, or get no repeat.
- Stripes are only known along rows and columns, and not on the slant. One with more than a tenth of
  its survivors stray, or a band of two colors in turn, counts as motif and can still pass for a
  symmetry. A motif so sparse that its rows are nine tenths ground counts as stripes.
- One square of the motif that lands on a survivor is enough, even if it lands on itself. And a true
  mirror is refused if all that it would lay the motif on is lost.
- The sides of a thin frame can be outvoted by the floor inside it, and their holes filled with the
  floor's pattern, unless the frame is made a part of its own.
- The generating patch is chosen by position alone, so it can hold a wrong stone, ringed and with the
  vote in its corner. `abcabcaxcab?` gives the patch `cax`.

## What's proved

The proofs cover the mending, from the chart as it was read to the mended floor, in every run that
finishes. Reading the chart and the options, and writing the letters, the report and the picture, are
only tested. So is how far the margin reaches: an added square may be left out, or left unknown.

Nor do the proofs say that anything is found. Refusing a chart, or "No symmetry found", would meet them
all. Overflow and indexes are checked as it runs.

**On the whole floor** (src/plan.stet and src/room.stet):

- A square's part is named by the last line that claims it, or else is `rest`. That all the squares
  of one name are mended together is only tested.
- An added square goes with the nearest square of the chart.
- Each part is mended from all of its own squares and no others. So a hole never gets a color that
  none of its own part's survivors has.
- If two floors are divided alike and run with the same options, a part that's the same in both is
  mended the same way, whatever the other parts hold and whichever of them are plain.
- A part is mended as plain exactly when a line says so. All that's filled in it is then one color.
- A `.` stays a place with no floor, and so does an added square that goes with one. No other square
  becomes one, and no generating patch has one.

**In a plain part** (`restore_plain` in src/restoration.stet):

- If one surviving color is commoner than any other, every hole and added square takes it. Otherwise
  they stay unknown.
- Every survivor keeps its color. It disagrees unless that color is commoner than any other.
- No square of a recurring detail disagrees, where the tile is one square. That's checked on every
  run, before any mending, and a chart that would break it is refused.
- The generating patch is one of the part's squares.

**In any other part,** or a chart with no part lines (`restore` in src/restoration.stet). Two squares
are *related* if whole repeats carry one to the other, perhaps after one of the listed mirrors,
rotations or sliding reflections.

- Related squares form families: a square's relatives are all related to each other, and to no
  square outside the family.
- Every survivor votes once on each square of its family, and on no others.
- Every survivor keeps its color, and disagrees exactly when that color didn't win its vote. So if two
  related survivors differ, at least one disagrees.
- A hole or an added square gets a color exactly when that color has more votes than any other. One
  vote can be enough, even a stray's. A tie or no votes leaves it unknown.
- No more squares disagree than the part's limit on mismatches.
- No square of a recurring detail disagrees, where a tile is what the final repeats make. For a
  shorter tile that was given up, this is only tested.
- The vote uses the listed symmetries and no others.
- Each listed overlap is the true count, and is at least the part's limit on evidence. It counts the
  survivors that land on another survivor, or on an earlier-listed repeat of one, whether or not the
  colors match. A symmetry needs no overlap if it takes every square to one of its own repeats.
- If any row with survivors isn't a stripe, each symmetry lays a survivor of such a row on a
  survivor, which may be itself, or on a repeat of one. The same goes for columns.
- The generating patch has exactly one square from each family that the part has on the chart. That
  may be a square that disagrees.

## What's only tested

- That the repeats are the shortest that fit, and that no more mirrors, rotations or sliding
  reflections would fit, alone or together. That on an all-over floor, those that ring no further
  stone are taken first. Also the rules in NOTES.md that refuse plain ground and recurring
  differences, and how far the margin reaches. These are compared with a slow model, on random charts
  of up to 5 by 5 and damaged designs of up to 20 by 10.
- That the details of a shorter tile are kept once its repeats are given up, and that nothing is
  given up without need. These are compared with the model too, and with floors whose centers start
  over every two to four tiles. The choice among pairs of longer repeats has only examples.
- That the symmetries are found and named correctly. Damaged floors of all 12 wallpaper groups, 7
  frieze groups and 6 point groups that fit a square grid are mended, and compared with their designs.
- That each name makes one part, that its rectangle is the smallest, the parts' order, the limits
  that each gets from the options, and how far their margins reach. Random divided floors of up to 12
  by 10 are compared with a slow model, which mends each part as an ordinary chart. That the report
  counts no `.` as a hole, and its totals and its rows and columns, are checked by running the
  command on such floors. Reading part lines, and the mistakes in them, have only examples.
- That a plain part's margin is all that `--extend` asks for if anything of it survives, that its
  patch has its commonest color, and that adding a plain line leaves the floor divided alike. These
  are checked on the same floors, with some of their parts called plain.
- That a plain line is refused only where a detail would be ringed, and with the right line and square.
  This is compared with the model, for each part of those floors.
- Which parts are warned of as nearly all one color. The command is run on random floors of up to 39
  by 4, with and without the line that it suggests.
- The picture. On damaged designs of up to 10 by 10, each panel is read back, and its squares, dots,
  rings, question marks and patch outline are compared with the floor. The axes and centers are
  compared with each of those 25 groups. On divided floors, the outlines, names, cards, axes and
  centers are read back too, with and without plain parts. Nothing checks how a viewer shows the SVG.
- Reading the chart and the options, and writing the letters and the report's holes and
  disagreements, by running the command on such designs. The default limits, the paints and the rest
  of the report have only examples.
- That `-o` never replaces the chart's file, whether that's named, linked, given with `<` or piped in.

Nothing can show that a symmetry which fits the remains was the maker's. On a small floor, a chance
one is sometimes accepted even with little damage. So read the report's overlaps, and look at the
axes.
