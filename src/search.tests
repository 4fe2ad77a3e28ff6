import ./grid { Point }
import ./moves { Move }
import ./samples { move_of }

fn found_in(text: Str, limits: Limits? = none) -> Finding {
  charted = chart.parse(text)
  discover(charted, limits else evidence.default_limits(charted.survivors()))
}

fn repeats_in(text: Str, limits: Limits? = none) -> List<(Int, Int)> {
  found_in(text, limits).poll.group.lattice.repeats.map(step => (step.x, step.y))
}

test "finds the shortest repeats, on the slant if need be" {
  expect repeats_in("abcabcab?abc") == [(3, 0)]
  expect repeats_in("abab\nba?a\nabab\nbaba") == [(1, 1), (-1, 1)]
  expect repeats_in("aaaaaa\nbb?bbb\ncccccc\n".repeat(2)) == [(1, 0), (0, 3)]
  expect repeats_in("aaaa\na?aa\naaaa") == [(1, 0), (0, 1)]
}

test "a chart with nothing left, or too little, has no repeats" {
  expect repeats_in(each("?", "a", "???\n???", "abab")) == []
}

test "the limits are exact" {
  chart = "abcabcaxcabc"
  expect repeats_in(chart, Limits { evidence: 9, mismatches: 1 }) == [(3, 0)]
  expect repeats_in(chart, Limits { evidence: 10, mismatches: 1 }) == []
  expect repeats_in(chart, Limits { evidence: 9, mismatches: 0 }) == []
}

test "wide stripes aren't taken for a one-color floor, though few neighbors differ" {
  stripes = ("a".repeat(30) + "b".repeat(30)).repeat(2)
  expect repeats_in(stripes) == [(60, 0)]
}

test "sparse dots aren't dismissed as mistakes" {
  tile = "baaaaaaa".repeat(3) + "\n" + ("a".repeat(24) + "\n").repeat(7)
  expect repeats_in(tile.repeat(3)) == [(8, 0), (0, 8)]
}

test "a border's matching edges don't make it repeat across" {
  rows = ["kkkk", "aaba", "abba", "aaab", "baaa", "kkkk"]
  expect repeats_in(rows.map(row => row.repeat(5)).join("\n")) == [(4, 0)]
}

fn turns_in(text: Str, limits: Limits? = none) -> List<Move> {
  found_in(text, limits).poll.group.moves[1..].sorted_by(move => Int(move.turn))
}

test "a medallion has a mirror without any repeat, and it needn't be central" {
  chart = "abccbad\nc?aaecd\nbbddbba"
  expect repeats_in(chart) == []
  expect turns_in(chart) == [move_of(:flip_vertical, 5, 0)]
}

test "a pinwheel has rotations and no mirror" {
  expect turns_in("abca\ncd?b\nbddc\nacba")
    == [move_of(:half, 3, 3), move_of(:clockwise, 3, 0), move_of(:anticlockwise, 0, 3)]
}

test "footprints have a sliding reflection" {
  rows = ["aadddd", "bcdddd", "dddbcd", "dddaad"]
  expect turns_in(rows.map(row => row.repeat(3)).join("\n")) == [move_of(:flip_horizontal, 3, 3)]
}

test "a checkerboard has every turn, by its repeats alone" {
  found = found_in("abab\nba?a\nabab\nbaba")
  expect found.symmetries.count(symmetry => symmetry.grounds is :repeats) == 7
}

test "a stripe that is lost everywhere isn't guessed from a mirror with no evidence" {
  expect found_in("abc?abc?abc?\n".repeat(4)).poll.verdict_at(Point { x: 3, y: 0 }) == :no_votes
}

test "symmetries share one allowance" {
  // The x breaks only the vertical mirror, and the y only the horizontal one, as each lies on the
  // other's axis.
  chart = "abyba\ncdedc\nxghgf\ncdedc\nabiba"
  expect turns_in(chart, Limits { evidence: 16, mismatches: 1 }).size == 0
  expect turns_in(chart, Limits { evidence: 16, mismatches: 3 }).size == 1
  expect turns_in(chart, Limits { evidence: 16, mismatches: 4 }).size == 3
}

test "two mirrors are found together, though each alone makes a tie" {
  chart = "abccba\ndeffed\ndeffed\nxbccba"
  expect turns_in(chart, Limits { evidence: 8, mismatches: 1 })
    == [move_of(:half, 5, 3), move_of(:flip_vertical, 5, 0), move_of(:flip_horizontal, 0, 3)]
  expect turns_in(chart, Limits { evidence: 8, mismatches: 0 }) == []
}

test "a repeat has to fit before the next is looked for, so its ties count in full" {
  chart = "abcabc\ndefdef\nabcabc\ndefdex"
  expect repeats_in(chart, Limits { evidence: 12, mismatches: 1 }) == []
  expect repeats_in(chart, Limits { evidence: 12, mismatches: 2 }) == [(0, 2), (3, 0)]
}

test "a design that is nearly symmetric in every repeat isn't made symmetric" {
  rows = ["kkkkkk", "rrrrra", "raaara", "rarrra", "raaara", "rrrrra", "kkkkkk"]
  chart = rows.map(row => row.repeat(4)).join("\n")
  expect turns_in(chart, Limits { evidence: 100, mismatches: 8 })
    == [move_of(:flip_horizontal, 0, 6)]
}

test "a border isn't given a second repeat that is nearly right in every repeat" {
  chart = ("ab".repeat(4) + "\n" + "cd".repeat(4) + "\n").repeat(2)
    + "ab".repeat(4)
    + "\n"
    + "ce".repeat(4)
  expect repeats_in(chart, Limits { evidence: 24, mismatches: 4 }) == [(2, 0)]
}

test "a repeat is found whichever end of the chart is the better kept" {
  rows = ["abc".repeat(6), "def".repeat(6), "abc" + "?".repeat(15), "def" + "?".repeat(15)]
  expect repeats_in(rows.join("\n")) == [(3, 0), (0, 2)]
  expect repeats_in(rows.reversed().join("\n")) == [(3, 0), (0, -2)]
}

test "a one-color floor repeats, whichever corner its one stray square is in" {
  expect repeats_in("xaaaaa\naaaaaa\naaa?aa\naaaaaa") == [(1, 0), (0, 1)]
  expect repeats_in("aaaaaa\naa?aaa\naaaaaa\naaaaax") == [(-1, 0), (0, -1)]
}

test "a long repeat gives way to a shorter one that it lends the evidence for" {
  expect repeats_in("abc???abc???abcabc") == [(3, 0)]

  found = found_in("abc???".repeat(3) + "abcab?\n" + "def???".repeat(3) + "defde?")
  expect found.poll.verdict_at(Point { x: 5, y: 0 }) == :winner('c')
}

test "a slanting repeat gives way to a shorter one that follows from it" {
  chart = "ab??ab??ab??\ncd??cd??cd??\n??ab??ab??ab\n??cd??cd??cd\n????????abab\n????????cdcd"
  expect repeats_in(chart).sorted() == [(0, 2), (2, 0)]
}

const edging = ["k", "a", "k"].map(color => color.repeat(20) + "\n").join("")
const braid = ["rbww", "rrwb", "wrrw"].map(row => row.repeat(5) + "\n").join("")

test "a border's stripes don't reflect it" {
  expect repeats_in(edging + braid) == [(4, 0)]
  expect turns_in(edging + braid) == []
}

test "stripes on both sides don't make a border repeat across" {
  expect repeats_in(edging + braid + edging) == [(4, 0)]
  expect turns_in(edging + braid + edging) == []
}

test "stripes that run down the chart don't make a border repeat across" {
  chart = "kakrrwkak\nkakbrrkak\nkakwwrkak\nkakwbwkak\n".repeat(5)
  expect repeats_in(chart) == [(0, 4)]
  expect turns_in(chart) == []
}

fn steps_listed(found: Finding) -> List<(Int, Int)> {
  found.symmetries
    .filter(symmetry => symmetry.move.turn is :upright)
    .map(symmetry => (symmetry.move.shift.x, symmetry.move.shift.y))
}

// Tiles of three by three that differ only in their centers, which are given row by row.
fn tiled(centers: [Str]) -> Text {
  centers
    .map(row => {
      middle = row.char_list().map(center => "d{center}e").join("")
      "{"abc".repeat(row.size)}\n{middle}\n{"fgh".repeat(row.size)}\n"
    })
    .join("")
}

test "a detail recurs in up to every fourth tile, and no wider" {
  (spacing, repeat) = each((2, 6), (3, 9), (4, 12), (5, 3))
  centers = ("X" + "o".repeat(spacing - 1)).repeat(3)
  expect repeats_in(tiled([centers]), Limits { evidence: 20, mismatches: 3 }) == [(repeat, 0)]
}

test "a repeat that was given up isn't listed" {
  chart = tiled(["XoXoX", "o?ooo", "Xo?oX", "ooooo"])
  expect steps_listed(found_in(chart, Limits { evidence: 54, mismatches: 10 })) == [(6, 0), (0, 6)]
}

test "a first repeat that keeps the details is given up if no second goes with it" {
  chart = tiled(["X?X?X?", "oo?ooo", "X?????", "?oo??o", "?o???o"])
  expect steps_listed(found_in(chart, Limits { evidence: 76, mismatches: 10 })) == [(0, 6), (6, 0)]
}

test "a first repeat is given up if its second is longer than both of another pair" {
  chart = tiled(["XooXoo", "ooXooX", "?XooXo", "X?oXoo"])
  expect steps_listed(found_in(chart, Limits { evidence: 65, mismatches: 10 })) == [(-3, 3), (6, 3)]
}

test "a stray that ties with a detail along the first repeat is outvoted with the second" {
  chart = tiled(["XooXoo", "oooooo", "oooooo", "XooXoo", "oooooo", "oooooo"])
  expect repeats_in("Z" + chart[1..]) == [(9, 0), (0, 9)]
}

test "longer repeats still need their evidence" {
  chart = tiled(["XooXooXoo"])
  expect repeats_in(chart, Limits { evidence: 54, mismatches: 3 }) == [(9, 0)]
  expect repeats_in(chart, Limits { evidence: 55, mismatches: 3 }) == []
}

test "details are kept where the allowance runs out before their tile is reached" {
  centers = each(["?oXo", "o?oX", "X?Xo", "oX?X"], ["XoXoX", "o?oXo", "Xo??X", "?XoXo"])
  expect repeats_in(tiled(centers)) == [(3, 3), (-3, 3)]
}

test "a tile that only strays keep from fitting changes nothing" {
  chart = "acaacaacaaZaacaaca\nbabbabbabbabbabbab\nacaacaacaacaacacca\nbabbabbabbabbabbaa"
  expect repeats_in(chart) == [(-3, 2)]
}

test "three strays in one row of an all-over floor are no detail" {
  expect repeats_in(tiled(["XoXoXo"] + List.filled(5, "oooooo"))) == [(3, 0), (0, 3)]
}

test "a mirror can't outvote a detail, though a stray spoils the place it lands on" {
  limits = Limits { evidence: 20, mismatches: 4 }
  expect turns_in("kabcxba".repeat(3) + "kab?xbakab?yba", limits) == []
  expect turns_in("kabcxba".repeat(2) + "kab?xba".repeat(2) + "kab?yba", limits).size == 1
}
