# Reviews

## 2027-01-07, at bb4b8b6

**No bug found.** All of this was tried on the built program:

- 12,000 random charts of up to 16 by 14, with parts, plain parts, dots, margins and odd limits. Each
  part was compared with a run on that part alone, or with a count of its colors if plain. The totals
  and row numbers were right, and every SVG parsed.
- About 16,000 floors made from known designs: all-over patterns, borders, medallions and emblems on
  plain ground, with holes, strays and recurring details. The wrong fills that I followed up all came
  from limits that README.md gives, or from those below.
- Odd text and numbers: CR LF, a byte-order mark, bad UTF-8, a part called `plain`, and huge ranges
  and limits. Files: `-o` through links and /dev/stdin, a full disk, pipes, and the output as input.
- 25 large or oddly shaped floors, up to 1000 by 1000 and 20000 by 8. Three pictures, in a browser.

### For the owner to decide

These keep to the rules as they're written, but could hurt a restorer. The worst is first.

1. **A one-color floor that isn't called plain gets its odd stones copied into holes.** Of 500 floors
   of 20 by 20, all `k` but for three `x` and with a fifth lost, 459 had a hole filled with `x`.
   `k?kkxxkkx?kk??` with `--text --extend 0` gives `kxkkxxkkxxkkxx`, "Filled 4 of 4 holes", and rings
   a sound `k`. `rest: plain` mends it rightly, and the ticket asks that charts without the line keep
   their answer. But README.md says only that the search "does badly", and the report gives no hint.
   Should it suggest the line where nearly all of a part is one color?
2. **One stray beside a recurring detail can be copied into a hole, and not ringed.** Join these four
   lines into one row, and run it with `--text --extend 0`:

       a?cdefgXabcdefgXabcdefgXabcdefgY
       a?cdefgXabcdefgXabcdefgXabcdefgY
       abcdefgXabcdefgXabcdefgXabcdefgY
       axcdefgXabcdefgXabcdefgXabcdefgY

   A restorer would want `b` in both holes and the `x` ringed, as 13 other tiles have `b` there. The
   repeat of 32 is refused, since the `x` would tie with a `b`. So it takes 64, fills column 34 with
   `x`, and reports "Disagreeing squares: 0", even with `--mismatches 30`. Another border like it,
   with one stray, got no repeat and none of its 67 holes filled. The owner has settled the rule on
   such ties, but README.md warns only of floors that hold the repeat "about twice", and not of a
   wrong stone. These hold it four times.
3. **`cat floor.txt | tmp/main -o floor.txt` replaces the chart with the picture,** without a warning.
   NOTES.md names the gap. Should `-o` refuse to replace a file that reads as a chart?
4. **A tie in a plain part leaves its holes,** where the ticket wants none left. `rest: plain` with
   `kkxxy?` fills nothing and rings all five survivors. This is the first question in NOTES.md.
5. **A forgotten `plain` line can cost minutes.** A room of 1000 by 1000 with a tiled field, and a
   band 4 deep that's one color but for 1 stone in 100, was stopped after 400 seconds. With
   `rest: plain` it takes 1 second. A floor of 400 by 400, of one color but for three stones, took
   about 110 seconds.
