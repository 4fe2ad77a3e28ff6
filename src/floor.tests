import ./group { Group }
import ./samples { chart_of, group_of, move_of }

fn mended(text: Str, group: Group, margin: Size = 0) -> Floor {
  charted = chart.parse(text)
  poll = Poll(group, charted.survivors())
  mend(charted, poll, extended_frame(charted, poll, margin))
}

test "repeats and mirrors both vote" {
  expect mended("ab??bc", group_of([(3, 0)])).letters() == "abcabc\n"
  expect mended("a????b??", group_of([(4, 0)], [move_of(:flip_vertical, 3, 0)])).letters()
    == "abbaabba\n"
}

test "an outvoted square keeps its color, and is marked" {
  expect mended("aab?", group_of([(1, 0)])).rows
    == [[:kept('a'), :kept('a'), :disputed('b', 'a'), :filled('a')]]
}

test "a tie marks both sides, and fills nothing" {
  expect mended("ab?", group_of([(1, 0)])).rows
    == [[:disputed('a', none), :disputed('b', none), :tied]]
}

test "a square that is missing from every repeat stays unknown" {
  expect mended("a?a?", group_of([(2, 0)])).rows == [[:kept('a'), :no_votes, :kept('a'), :no_votes]]
}

test "a square on a mirror's axis votes only once" {
  expect mended("b?\naa", group_of([], [move_of(:flip_falling, 0, 0)])).letters() == "ba\naa\n"
  expect mended("a?b?", group_of([(2, 0)], [move_of(:flip_vertical, 0, 0)])).rows[0][0]
    == :disputed('a', none)
}

test "an all-over pattern extends on every side" {
  expect mended("ab\nb?", group_of([(1, 1), (-1, 1)]), margin: 1).letters()
    == "abab\nbaba\nabab\nbaba\n"
}

test "a border extends only along its length" {
  expect mended("abc\nd?f", group_of([(3, 0)]), margin: 2).letters() == "bcabcab\n?fd?fd?\n"
}

test "a mirror extends a medallion as far as its other side" {
  expect mended("abcb", group_of([], [move_of(:flip_vertical, 4, 0)]), margin: 5).letters()
    == "abcba\n"
}

test "the chart itself is never trimmed" {
  expect mended("???\n?a?", group_of([]), margin: 3).letters() == "???\n?a?\n"
}

test "a margin costs nothing where no vote can reach" {
  mirrored = group_of([], [move_of(:flip_vertical, 4, 0)])
  expect mended("abcb", mirrored, margin: 1_000_000_000).letters() == "abcba\n"
  expect mended("ab", group_of([(2, 0)]), margin: 50_000).letters() == "ab".repeat(50_001) + "\n"
}

// A small chart, well away from the middle of the catalog's groups, so that they carry it far.
const corner = chart_of(Frame { width: 3, height: 2 }, _ => 'a')

// The chart and every square of the margin that has a vote, found by asking them all.
fn slow_frame(poll: Poll, margin: Size) -> Frame {
  all = Frame { left: -margin, top: -margin, width: 3 + 2 * margin, height: 2 + 2 * margin }
  grid.frame_around(all.points().filter(point => poll.verdict_at(point) is not :no_votes))
}

test "every kind of pattern extends just as far as its votes" {
  margin = each(0, 1, 20, 21, 30)
  for (_, group) in samples.catalog() {
    poll = Poll(group, corner.survivors())
    expect extended_frame(corner, poll, margin) == slow_frame(poll, margin)
  }
}

// Asking every square of these margins would go far past a test's limit of steps.
test "no medallion or straight border is slow to extend" {
  for (_, group) in samples.catalog() {
    poll = Poll(group, corner.survivors())
    near = slow_frame(poll, 30)
    match group.lattice.repeats {
      [] => expect extended_frame(corner, poll, 1_000_000_000) == near
      [step] if step.y == 0 => expect extended_frame(corner, poll, 5_000).height == near.height
      [step] if step.x == 0 => expect extended_frame(corner, poll, 5_000).width == near.width
      else => {}
    }
  }
}

test "a place with no floor isn't filled, and the margin doesn't grow past it" {
  expect mended("a.?ba.", group_of([(2, 0)]), margin: 2).letters() == "aba.aba.\n"
}
