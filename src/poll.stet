// The outcome of the vote in every family of squares.
import ./chart { Color, Survivor }
import ./grid { Point }
import ./group { Group }
import ./vote { Verdict }

pub type Poll { pub readonly group: Group, verdicts: Map<Point, Verdict> }

spec fn ballots_in(family: Point, group: Group, survivors: [Survivor]) -> [Color] {
  survivors.filter(survivor => group.family(survivor.at) == family).map(survivor => survivor.color)
}

// Each surviving square casts one vote, in its own family.
pub fn Poll.new(group: Group, survivors: [Survivor]) -> Poll {
  claim result.group == group
  claim every family: Point {
    vote.is_outcome(
      result.verdicts.get(family) else :no_votes,
      ballots_in(family, group, survivors),
    )
  }

  var ballots = Map<Point, List<Color>>()
  for done, survivor in survivors {
    invariant every family: Point {
      (ballots.get(family) else []) == ballots_in(family, group, survivors[..done])
    }

    ballots.get_or_insert(group.family(survivor.at), []).push(survivor.color)
  }

  var verdicts = Map<Point, Verdict>()
  for family, colors in ballots { verdicts[family] = vote.tally(colors) }
  Poll { group, verdicts }
}

pub fn Poll.verdict_at(self, point: Point) -> Verdict {
  @verdicts.get(@group.family(point)) else :no_votes
}

// Counts the surviving squares whose own color didn't win.
pub fn Poll.mismatches(self, survivors: [Survivor]) -> Size {
  survivors.count(survivor => @verdict_at(survivor.at) != :winner(survivor.color))
}
