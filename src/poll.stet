// The outcome of the vote in every family of squares.
import ./chart { Color, Survivor }
import ./grid { Point }
import ./group { Group }
import ./vote { Verdict }

pub type Poll { pub readonly group: Group, verdicts: Map<Point, Verdict> }

// Each surviving square casts one vote, in its own family.
pub fn Poll.new(group: Group, survivors: [Survivor]) -> Poll {
  var ballots = Map<Point, List<Color>>()
  for survivor in survivors {
    ballots.get_or_insert(group.family(survivor.at), []).push(survivor.color)
  }

  var verdicts = Map<Point, Verdict>()
  for family, colors in ballots { verdicts[family] = vote.tally(colors) }
  Poll { group, verdicts }
}

pub fn Poll.verdict_at(self, point: Point) -> Verdict {
  @verdicts.get(@group.family(point)) else :no_votes
}

// Counts the surviving squares whose own color didn't win.
pub fn Poll.mismatches(self, survivors: [Survivor]) -> Size {
  survivors.count(survivor => @verdict_at(survivor.at) != :winner(survivor.color))
}
