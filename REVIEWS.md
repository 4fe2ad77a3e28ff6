# Reviews

## 2027-01-07, at bb4b8b6

**No bug found.** All of this was tried on the built program:

- 12,000 random charts of up to 16 by 14, with parts, plain parts, dots, margins and odd limits. Each
  part was compared with a run on that part alone, or with a count of its colors if plain. The totals
  and row numbers were right, and every SVG parsed.
- About 16,000 floors made from known designs: all-over patterns, borders, medallions and emblems on
  plain ground, with holes, strays and recurring details. The wrong fills that I followed up all came
  from limits that README.md gives, or from those below.
- Odd text and numbers: CR LF, a byte-order mark, bad UTF-8, a part called `plain`, and huge ranges
  and limits. Files: `-o` through links and /dev/stdin, a full disk, pipes, and the output as input.
- 25 large or oddly shaped floors, up to 1000 by 1000 and 20000 by 8. Three pictures, in a browser.

### For the owner to decide

These keep to the rules as they're written, but could hurt a restorer. The worst is first.

1. **A one-color floor that isn't called plain gets its odd stones copied into holes.** Of 500 floors
   of 20 by 20, all `k` but for three `x` and with a fifth lost, 459 had a hole filled with `x`.
   `k?kkxxkkx?kk??` with `--text --extend 0` gives `kxkkxxkkxxkkxx`, "Filled 4 of 4 holes", and rings
   a sound `k`. `rest: plain` mends it rightly, and the ticket asks that charts without the line keep
   their answer. But README.md says only that the search "does badly", and the report gives no hint.
   Should it suggest the line where nearly all of a part is one color?
2. **One stray beside a recurring detail can be copied into a hole, and not ringed.** Join these four
   lines into one row, and run it with `--text --extend 0`:

       a?cdefgXabcdefgXabcdefgXabcdefgY
       a?cdefgXabcdefgXabcdefgXabcdefgY
       abcdefgXabcdefgXabcdefgXabcdefgY
       axcdefgXabcdefgXabcdefgXabcdefgY

   A restorer would want `b` in both holes and the `x` ringed, as 13 other tiles have `b` there. The
   repeat of 32 is refused, since the `x` would tie with a `b`. So it takes 64, fills column 34 with
   `x`, and reports "Disagreeing squares: 0", even with `--mismatches 30`. Another border like it,
   with one stray, got no repeat and none of its 67 holes filled. The owner has settled the rule on
   such ties, but README.md warns only of floors that hold the repeat "about twice", and not of a
   wrong stone. These hold it four times.
3. **`cat floor.txt | tmp/main -o floor.txt` replaces the chart with the picture,** without a warning.
   NOTES.md names the gap. Should `-o` refuse to replace a file that reads as a chart?
4. **A tie in a plain part leaves its holes,** where the ticket wants none left. `rest: plain` with
   `kkxxy?` fills nothing and rings all five survivors. This is the first question in NOTES.md.
5. **A forgotten `plain` line can cost minutes.** A room of 1000 by 1000 with a tiled field, and a
   band 4 deep that's one color but for 1 stone in 100, was stopped after 400 seconds. With
   `rest: plain` it takes 1 second. A floor of 400 by 400, of one color but for three stones, took
   about 110 seconds.

## 2027-01-07, at be4ef16

**One bug found.** This review looked where the one above didn't. On the built program, I tried:

- 13,000 floors against their designs: opposite borders, L-shaped and round floors, scattered
  fragments, heavy loss, skewed repeats, slanting stripes, seams and a block of repairs. 7,000 of
  them were also run turned on their side.
- 30,000 floors with a sparse motif and no wrong stone, of under four tiles a side.
- The axes and centers in 1,000 pictures of divided floors, against the designs' own symmetries. All
  were right. Six pictures in a browser, among them long strips, seven parts and long names.
- 31 odd ways to call it, such as closed streams, a FIFO, UTF-16 and a write cut short. None lost
  data. 26 floors meant to be slow, of up to 500 by 500 and 6000 by 4. None took over 10 seconds.

### Bug

**A false half turn or mirror shuts out the exact ones, and dots are invented on a sound floor.** Run
this with `--text --extend 0`:

    kwwwkwwwk
    w?www?www
    wwwwwwwww
    wwwwwwwww
    kwwwkwwwk
    w?wwwwwww
    wwwwwwwww
    wwwwwwwww
    kwwwkwwwk

- **The right answer** is p4m, with `w` in all three holes and nothing ringed. The quarter turns and
  mirrors through the dots have their evidence, and all 78 survivors agree with them. The program
  gives this answer with `--mismatches 0`.
- **The program** finds the right repeats, 4 right and 4 down, but then says cmm, with a half turn
  that lays all nine dots on `w` or its lost repeats. It fills all three holes with `k`, and reports
  "Row 6, column 6 is w, but the vote is for k". Without `--extend 0`, the margin gets false dots too.
- **It's common at two tiles a side.** Take 21 by 21 squares of `w`, with `k` where rows and columns
  1, 11 and 21 cross, and lose a fifth at random. Of 500 such floors, 363 got the right repeats, the
  wrong group and wrong fills. With `--mismatches 0`, none was filled wrongly, and nor was any at 31
  by 31 with the defaults.
- **It needs no damage.** The rows `kwwwkww`, `wwwwwww` three times, `kwwwkww` and `wwwwwww` are
  called pmg, and a sound `w` is ringed.

No numbered rule in NOTES.md is broken, and README.md warns that a small floor can get a chance
symmetry. I count it as a bug because one that the survivors contradict is chosen over ones that none
contradicts, where NOTES.md says they're tried "in order of how many squares agree with them".

### For the owner to decide

These keep to the written rules, but could hurt a restorer. The worst is first.

1. **A striped border loses its only motif, if that's a dot in every fifth square or wider.** Take
   seven rows of 40, all `k`, `a`, `w`, `w`, `w`, `a` and `k`. Make the middle one `wwrww` eight times,
   with `?` in column 18. It gets "Repeat, 1 right", the hole is filled with `w`, and all seven dots
   are ringed. Of 1,000 such borders, with dots 5 to 12 apart and a fifth lost, 916 were filled
   wrongly. README.md warns of details that come "at wider spacing" than four tiles, but here the tile
   is one square, where a restorer sees a dot in every tile. A checkerboard with a dot every 8 squares
   fares the same. Should a detail with many surviving copies be kept at any spacing?
2. **A shorter repeat that rings a sound stone beats a longer one that fits exactly.** In the bug's
   chart, move each hole one right and one down. It gets the repeat "2 right, 2 down", fills the holes
   with `k`, and rings row 7, column 7. Rule 5 asks for this, so mending the bug won't change it. Of
   those 500 floors, another 43 were filled wrongly with other repeats listed. Should the report say
   when longer repeats leave nothing disagreeing?
3. **With three quarters lost at random, the defaults find nothing.** Of 100 floors of 40 by 40 with a
   tile of 4 by 4, all got "No symmetry found", and all were mended rightly with `--evidence 50`. With
   60% lost, the defaults mended them all. The report does suggest a lower `--evidence`, but
   README.md's Limits doesn't say where the default gives out.
