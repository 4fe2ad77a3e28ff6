# Mend a Repeating Pattern

This command helps a restorer to mend a patterned floor. You give it a chart of what remains. It
finds how the pattern repeats, reflects and turns, and lets the surviving copies of each missing
square vote on its color. It never changes a square that survived.

## A first floor

The chart examples/small.txt has a letter for each color, and a `?` for each missing square:

    abcabcabcabc
    defd?fdefdef
    abcabcaxcab?
    de?defdefdef

Build the program, which writes tmp/main, and run it on that chart:

    stet build
    tmp/main examples/small.txt --text --extend 0

It prints the mended floor:

    abcabcabcabc
    defdefdefdef
    abcabcaxcabc
    defdefdefdef

It also writes this report on standard error:

    All-over pattern, pm (a symmetry has to overlap 14 squares)
      Repeat, 2 down: overlaps 21 squares
      Repeat, 3 right: overlaps 34 squares
      Mirror, horizontal: follows from the repeats
    Generating patch: 6 squares
    Filled 3 of 3 holes
    Disagreeing squares: 1 (up to 2 allowed)
      Row 3, column 8 is x, but the vote is for b

All three missing squares were filled. The `x` doesn't fit the pattern, so it's reported, and left for
you to judge. Without those two options, you get an SVG picture, with the pattern carried four squares
past the chart's edge. Try these commands, and open the pictures in a browser:

    tmp/main examples/small.txt -o tmp/small.svg      # the floor above
    tmp/main examples/stars.txt -o tmp/stars.svg      # an all-over pattern, with two wrong stones
    tmp/main examples/meander.txt -o tmp/meander.svg  # a border
    tmp/main examples/whirl.txt -o tmp/whirl.svg      # a medallion
    tmp/main examples/room.txt -o tmp/room.svg        # a room, with a border, a field and a panel

## Reading the report

A missing square is a *hole*, and one that remains is a *survivor*, or a stone. A *stray* is a stone
of the wrong color, perhaps from an old repair, like the `x` above. Any other stone is *sound*.

A *symmetry* is a way to lay the pattern on itself. It's a mirror, a rotation by a half or a quarter
turn, a *sliding reflection*, which mirrors and then moves along as footprints do, or a *repeat*, which
is a step such as "3 right". The *tile* is the block that the repeats copy, which is 3 by 2 squares
above. The *generating patch* is the smallest piece from which all of the symmetries make the floor.

A symmetry's evidence is its *overlap*. That's the number of survivors that it lays on another
survivor, or on an earlier-listed repeat of one, whether or not the colors match. A symmetry that
takes every square to one of its own repeats "follows from the repeats", and needs no overlap.

The squares that the symmetries carry to each other are a *family*, and each survivor has one vote in
its family. A hole takes the color with the most votes, and stays `?` after a tie or with no votes. A
survivor *disagrees*, and counts as one *mismatch*, if its own color didn't win. So after a tie, all of
the family's survivors disagree.

The report's first line names the kind of pattern. An *all-over pattern* repeats in two directions, a
*border* in one, and a *medallion* in none. Then comes the standard name for its set of symmetries,
which is called a wallpaper, frieze or point group. In a name such as p4m, a 2 stands for half turns, a
4 for quarter turns, an m for mirrors, a g for sliding reflections, and a 1 for none of some kind. It
begins with c if the tiles are staggered across the mirrors like bricks, and otherwise with p. So p1
has only repeats, and p4m has quarter turns and mirrors too. The medallions C2 and C4 have half or
quarter turns alone, and D1, D2 and D4 have that many mirrors.

The symmetries are listed in the order found. Where holes hide a short repeat, a longer one may come
first, and lend it the evidence.

## Reading the picture

The picture shows the mended floor, its symmetries, the chart, the generating patch and a key. Its
heading has the kind of pattern and just the final repeats.

- A **dot** marks a hole that was filled by vote, and a **question mark** is a square that's unknown.
- A **ring** marks a survivor that disagrees. It keeps its own color, and its corner shows the color
  that won the vote, if any did.
- A **dotted line** is the edge of the chart, and the squares outside it were added.
- Under "Symmetries", solid blue lines are mirrors, and dashed green ones are sliding reflections.
  Yellow squares are the centers of quarter turns, and white lenses are those of half turns. The
  generating patch has a black outline.

## Charts and options

A chart has a line for each row, with a letter for each color (`a` and `A` differ) and `?` for each
hole. A `.` is a place with no floor, as at a pillar or in an L-shaped room: it isn't a hole, and
stays blank. Spaces, blank lines and lines that begin with `#` are ignored. A line such as
`r = #8c2f22` chooses a letter's paint. If no file is named, the chart is read from standard input.

| Option | What it sets | Default |
|-|-|-|
| `-o FILE` | where to save the result | standard output |
| `--text` | letters, as in a chart, and not SVG | |
| `--extend N` | the *margin*: how many squares to add on each side, as far as any votes reach | 4, or 0 if the chart has parts (see below) or a `.` |
| `--evidence N` | the fewest survivors that a symmetry has to overlap | 30% of them, and at least 6 |
| `--mismatches N` | the *allowance*: the most survivors that may disagree, in all | 1 for each 20 that aren't of the commonest color |

The program exits with 1 for a mistake in the chart, and with 2 for a bad option or a file that it
can't read or write. It also exits with 2 if `-o` names the chart's file, or one with exactly the bytes
that came on standard input or through a pipe. A chart that's altered on the way in, as by `sed`, isn't
protected.

## Details that recur

Look at one place in every tile, or in every second, third or fourth (both ways, on an all-over
floor). If it has survived there at least three times, always in the same color, it's a *recurring
detail*. No symmetry may leave a square of one disagreeing, whatever `--mismatches` allows. So where
tile centers alternate, the repeat of one tile is given up for the shortest repeats that keep them,
and isn't listed. Strays are still outvoted and ringed.

A false mirror, rotation or sliding reflection can also fit by ringing a sound stone. So on an all-over
floor, those that ring no further stone are taken first, and the others only if they fit along with
those.

## Stripes

A row is a *stripe* if at least nine in ten of its survivors have one color. The survivors of the other
rows are the *motif*. If there is one, then every symmetry, repeats included, has to lay a square of it
on a survivor, or on a known repeat of one. The same goes for columns. So a border's stripes can't
reflect it, or make it repeat sideways, by themselves.

## Dividing a floor into parts

Few floors are one pattern from wall to wall. A line such as `field: rows 5-32, columns 5-44`,
anywhere in the chart, gives that rectangle to the part called `field`. Rows and columns count from
1, ends included, and a name is one word of letters and digits. Where rectangles overlap, the later
line wins. Lines with the same name make one part, even if its pieces don't touch. Squares that no
line claims belong to the part `rest`, which lines may name too.

examples/room.txt is 48 squares wide and 36 high, with a patterned border 4 squares deep. It's
divided from the walls inward, so that each line takes its share from those before it:

    corners: rows 1-36, columns 1-48
    ends: rows 1-36, columns 5-44
    sides: rows 5-32, columns 1-48
    field: rows 5-32, columns 5-44
    panel: rows 12-25, columns 18-31

That leaves `corners` with just the four corners, `ends` with the top and bottom of the border, and
`sides` with its left and right. Such a border mends best this way, with each pair of opposite sides
as a part, and the corners as another. A side repeats only along its own length, and its opposite
lends it votes.

Each part is mended as if it were a chart by itself: the smallest rectangle round it, with all other
squares missing. So stripes, details and the default limits are judged within the part, and
`--evidence` and `--mismatches` apply to each part separately. A part with no symmetry keeps its
holes. With `--extend`, each added square goes with the nearest square of the chart: it joins that
part, or is `.` too.

The report has a section for each part, with rows and columns numbered as in the whole chart, and
ends with a line such as `In all: filled 316 of 316 holes, disagreeing squares: 1`. The picture
outlines and names the parts, and draws axes and centers only on their own part. So a mirror that
runs between two opposite sides isn't drawn. Below the floor, each part has a card with its kind of
pattern, its repeats, where it lies and, if it has any symmetry, its generating patch. Where a patch
is in pieces, the card draws them closer together.

It's a mistake if a part line is malformed, a range runs backwards or off the chart, or a name ends
up with no squares. The message gives the line's number.

## Plain parts

Bands, thresholds and corner stones are often of one color, with a few odd stones from old repairs.
The search does badly there: the odd stones soon pass the allowance, and four one-square corners are
too little evidence. If you can see that a part was laid in one color, say so with a line such as
`band: plain`, and leave the limits as they are for the patterned parts.

    band: rows 1-1, columns 1-14
    band: plain
    k?k??k?kxkk?kk
    abcabcabcabcab

The line claims no squares, so it may stand anywhere and be repeated. It counts as naming the part,
and `rest: plain` can be a chart's only part line. The band above is reported like this:

    Part band
    Plain
    Generating patch: 1 square
    Filled 5 of 5 holes
    Disagreeing squares: 1
      Row 1, column 9 is x, but the vote is for k

A plain part isn't searched, and `--evidence` and `--mismatches` don't apply to it. Its holes, and any
squares that `--extend` adds to it, take its commonest surviving color. Survivors of other colors stay
as they are, and are listed and ringed, however many there are. In the picture it has no axes or
centers, and its card says `Plain`.

If two colors tie for commonest, or nothing of the part survives, its holes stay `?`. After a tie, all
of its survivors are ringed.

A plain part's tile is one square, so a spot in every second, third or fourth square can be a
recurring detail. If a square of one would be ringed, the chart has a mistake, and nothing is
written. The message gives the part's first `plain` line, and one such square:

    mend: line 1: the part rest isn't plain, as a detail recurs at row 1, column 4

Don't use the line where spots at wider spacing are part of the design. They would be ringed, and the
lost ones filled with the commonest color.

Without the line, a few odd stones can pass for sparse spots and be copied into holes, and the search
can take minutes. So if at least nine in ten of a part's survivors have one color, but not all, and a
`plain` line for it wouldn't be refused, there's a warning on standard error:

    Part band is nearly all k. If it was laid in one color, add the line "band: plain".

The warnings come before any part is searched, in the parts' order, and don't change the answer. A
chart with no part lines is `rest`, and a chart that's refused gets none.

## Limits, and what to do about them

### Part of the design is ringed, or its holes are filled wrongly

If the ringed squares form a pattern of their own, they may be part of the design. Lower
`--mismatches`, so that fewer of them can be outvoted.

- A detail can be outvoted like a stray if it survived only twice, comes at wider spacing than every
  fourth tile, or has a stray among its copies. So can one in every second tile across and every third
  down. Its holes are then filled wrongly, which is common on a floor of only four or five tiles a side.
- A spot in every fifth square or wider, on stripes or a checkerboard, can be ringed and lost.
  `--mismatches 0` keeps it on a floor with no strays.
- A tile is known only by repeats that fit, or nearly do. So a small floor, about 1 in 100 of those
  tried with four or five tiles a side, can have a detail ringed because its tile was never found.
- A shorter repeat that rings a sound stone beats a longer exact one.
- The sides of a thin frame can be outvoted by the floor inside it, and their holes filled with the
  floor's pattern. Make the frame a part of its own.

### A stray is taken for part of the design

- Three strays of one color can pass for a detail, and a stray among a long repeat's few copies can be
  copied into holes. Neither is ringed, so look over the filled squares. If the part was laid in one
  color, call it plain.
- The generating patch is chosen by position alone, so it can hold a stray. `abcabcaxcab?` gives the
  patch `cax`. That square is ringed, so go by the color in its corner.

### Too little is found

Lower `--evidence`, or raise `--mismatches`.

- With three quarters of a floor lost, the default evidence may find nothing.
- Each repeat has to fit before anything more is looked for. So where a floor repeats only twice, allow
  two mismatches for each stray. It ties with its one copy, and both count.
- The longer repeats that keep a detail need their evidence as always, and can't leave a stray tied
  with a square of that detail. So a floor that holds them only about twice may be called a border, or
  get no repeat.
- A true mirror is refused if all that it would lay the motif on is lost.

### A symmetry is found that the floor doesn't have

Nothing can show that a symmetry which fits the remains was the maker's. On a small floor, a chance
one is sometimes accepted even with little damage. So look at the axes and read the report's overlaps,
and set `--evidence` above the overlap of one that you doubt.

- Stripes are only known along rows and columns, and not on the slant. One with more than a tenth of
  its survivors stray, or a band of two colors in turn, counts as motif and can still pass for a
  symmetry. A motif so sparse that its rows are nine tenths one color counts as stripes.
- One square of the motif that lands on a survivor meets the rule on stripes, even if it lands on itself.

### It's slow

A floor of 1,000 by 1,000 takes about 3 seconds if its tile is 20 squares wide, and a minute and a
half if it's 200. One where no repeat fits takes a second or two at 100 by 100, about 20 at 200 by 200,
and over a minute at 300 by 300. Giving up repeats for a detail takes more searches: about 6 seconds in
all for that first floor if its centers alternate, and 20 if every fourth differs. It's slower still
with a very low `--evidence`, where many steps fit by chance.

A part takes time by the rectangle round it. A room like examples/room.txt, but 1,000 by 1,000, takes
about 8 seconds, or 40 if its border is left in one piece. So divide a border as shown above, and call
any part of one color plain.

## What's proved

The proofs cover the mending, from the chart as it was read to the mended floor, in every run that
finishes. They don't say that anything is found: refusing a chart, or "No symmetry found", would meet
them all. Nor do they say how far the margin reaches, so an added square may be left out, or left
unknown. Overflow and indexes are checked as the program runs. `stet prove` checks the proofs.

**On the whole floor** (src/plan.stet and src/room.stet):

- A square's part is named by the last line that claims it, or else is `rest`. An added square goes
  with the nearest square of the chart. A part is mended as plain exactly when a line says so.
- Each part is mended from all of its own squares and no others, so a hole only gets a color that
  survives in its part. On floors that are divided alike and run with the same options, it doesn't
  matter what the other parts hold, or which of them are plain.
- A square has no floor exactly when it's a `.`, or an added square that goes with one.

**In every part,** or a chart with no part lines (src/restoration.stet):

- The squares fall into separate families, and every survivor votes once, in its own. A hole or an
  added square gets a color exactly when that color has more votes than any other. One vote can be
  enough, even a stray's.
- Every survivor keeps its color, and disagrees exactly when that color didn't win.
- The generating patch has exactly one of the part's squares from each family that has any.
- No square of a recurring detail disagrees, where the tile is what the final repeats make. For a plain
  part, that's checked on every run, and a chart that would break it is refused.
- A plain part is one family, so all that's filled in it has one color.

**In a part that isn't plain:**

- The families come from the listed symmetries and no others.
- Each listed overlap is the true count, and is at least the part's limit on evidence. A symmetry that
  has none listed takes every square to one of its own repeats.
- Each symmetry meets the rule on stripes, and no more squares disagree than the part's allowance.

## What's only tested

`stet test --scripts` runs the tests. Many compare the program with a slow, simple model of its rules.

- **The search** is compared with the model on random floors of up to 20 by 10. That covers finding the
  shortest repeats and all the other symmetries that fit, taking first those that ring no further
  stone, refusing bare ground and recurring differences as NOTES.md says, and how far the margin
  reaches. It also covers giving up a tile only for a detail, and then keeping that tile's details.
- **Finding and naming each kind of pattern** is tested by mending damaged floors of all 25 kinds that
  fit a square grid, and comparing them with their designs.
- **Dividing a floor** is compared with a model on random floors of up to 12 by 10. That covers making
  one part of each name, and the parts' rectangles, order, limits and margins. It also covers the color
  of a plain part's patch, when and how a plain line is refused, and that it leaves the floor divided
  alike.
- **Reading the chart and the options, and writing the letters, the report and the warnings,** are
  tested by running the command on small random floors.
- **The picture** is read back, and compared with the mended floor, its symmetries and its parts.
  Nothing checks how a viewer shows the SVG.
- **Only examples** test the choice among pairs of longer repeats, part lines and their mistakes, the
  default limits, the paints, the report apart from its holes and disagreements, and that `-o` never
  replaces the chart.
