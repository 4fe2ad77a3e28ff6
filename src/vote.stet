// How related squares decide on a color.
import ./chart { Color }

pub type Verdict = winner(Color) | tied | no_votes

pub spec fn votes_for(ballots: [Color], color: Color) -> Int {
  ballots.count(ballot => ballot == color)
}

// The color has at least one vote, and more than any other.
pub spec fn wins(ballots: [Color], color: Color) -> Bool {
  ballots.has(color) and every other in ballots {
    other == color or votes_for(ballots, other) < votes_for(ballots, color)
  }
}

pub spec fn has_no_winner(ballots: [Color]) -> Bool {
  every color in ballots { not wins(ballots, color) }
}

pub spec fn is_outcome(verdict: Verdict, ballots: [Color]) -> Bool {
  match verdict {
    :winner(color) => wins(ballots, color)
    :tied => not ballots.is_empty() and has_no_winner(ballots)
    :no_votes => ballots.is_empty()
  }
}

pub fn tally(ballots: [Color]) -> Verdict {
  claim is_outcome(result, ballots)

  var colors = List<Color>()
  for done, ballot in ballots {
    invariant every color in colors { ballots.has(color) }
    invariant every at in 0..done { colors.has(ballots[at]) }

    colors.push_unique(ballot)
  }

  leader = colors.max_by(color => count_votes(ballots, color)) else return :no_votes
  most = count_votes(ballots, leader)
  if colors.any(color => color != leader and count_votes(ballots, color) == most) { return :tied }
  :winner(leader)
}

fn count_votes(ballots: [Color], color: Color) -> Size { ballots.count(ballot => ballot == color) }

test "the most votes win, even without a majority" {
  expect tally(['a']) == :winner('a')
  expect tally(['b', 'a', 'c', 'd', 'a']) == :winner('a')
  expect tally(['a', 'b', 'c', 'c']) == :winner('c')
}

test "a tie for first place, or no votes at all, decides nothing" {
  expect tally(['a', 'A']) == :tied
  expect tally(['c', 'a', 'b', 'b', 'a']) == :tied
  expect tally([]) == :no_votes
}

test "the order of the ballots doesn't matter" (ballots: List<Color>) {
  expect tally(ballots) == tally(ballots.sorted())
}
