// The outcome of the vote in every family of squares.
import ./chart { Chart, Color, Survivor }
import ./grid { Point }
import ./group { Group, families_are_exact, relates_itself, relatives_alike }
import ./vote { Verdict }

part proofs/poll

pub type Poll {
  pub readonly group: Group,
  pub readonly voters: ProofOnly<List<Survivor>>,
  verdicts: Map<Point, Verdict>,
}
  claim every family: Point {
    if @group.is_head(family) {
      vote.is_outcome(@verdicts.get(family) else :no_votes, ballots_for(family, @group, @voters))
    }
  }

// The votes on a square: one from each survivor that is related to it.
pub spec fn ballots_for(point: Point, group: Group, survivors: [Survivor]) -> [Color] {
  survivors.filter(survivor => group.relates(point, survivor.at)).map(survivor => survivor.color)
}

// The survivor's own color doesn't win its vote.
pub spec fn disagrees(survivor: Survivor, group: Group, survivors: [Survivor]) -> Bool {
  not vote.wins(ballots_for(survivor.at, group, survivors), survivor.color)
}

// Each surviving square casts one vote, in its own family.
pub fn Poll.new(group: Group, survivors: [Survivor]) -> Poll {
  claim result.group == group and result.voters == survivors

  var ballots = Map<Point, List<Color>>()
  for done, survivor in survivors {
    invariant every family: Point {
      if group.is_head(family) {
        (ballots.get(family) else []) == ballots_for(family, group, survivors[..done])
      }
    }

    own = group.family(survivor.at)
    prove every family: Point {
      if group.is_head(family) { (family == own) == group.relates(family, survivor.at) }
    } by {
      relates_itself(group, family)
      families_are_exact(group, family, survivor.at, family, own)
    }

    ballots.get_or_insert(own, []).push(survivor.color)
  }

  var verdicts = Map<Point, Verdict>()
  for family, colors in ballots { verdicts[family] = vote.tally(colors) }
  prove every family: Point {
    vote.is_outcome(verdicts.get(family) else :no_votes, ballots.get(family) else [])
  }

  Poll { group, voters: proof_only(survivors), verdicts }
}

pub fn Poll.verdict_at(self, point: Point) -> Verdict {
  claim vote.is_outcome(result, ballots_for(point, @group, @voters))

  family = @group.family(point)
  proof relatives_share_ballots(@group, point, family, @voters)
  @verdicts.get(family) else :no_votes
}

// Counts the surviving squares whose own color didn't win.
pub fn Poll.mismatches(self, survivors: [Survivor]) -> Size {
  claim result == survivors.count(survivor => disagrees(survivor, @group, @voters))

  survivors.count(survivor => @verdict_at(survivor.at) != :winner(survivor.color))
}
