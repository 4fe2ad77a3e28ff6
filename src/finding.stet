// What a search has found, and what has to be true of it.
import ./chart { Survivor }
import ./evidence { Limits }
import ./grid { Point, Vector }
import ./group { Group }
import ./lattice { Lattice, joining_keeps_steps }
import ./moves { Move }
import ./poll { Poll, disagrees }

part proofs/finding

// Why a move is believed: it overlaps this many surviving squares, or the repeats leave no choice.
pub type Grounds = overlap(Int) | repeats

pub data Symmetry { move: Move, grounds: Grounds }

pub data Finding {
  poll: Poll,
  symmetries: List<Symmetry> = [],

  // The repeats whose details are kept: those that were given up for them, and the final ones.
  tiles: List<Lattice> = [],
}

// The grounds are true of the chart, given the repeats that were known, and they are enough.
pub spec fn Symmetry.is_grounded(
  self,
  known: Lattice,
  survivors: [Survivor],
  limits: Limits,
) -> Bool {
  opaque
  match @grounds {
    :overlap(count) => count == evidence.overlap_of(@move, known, survivors)
      and count >= limits.evidence
      and evidence.goes_beyond_stripes(@move, known, survivors)
    :repeats => every point: Vector { known.links(point, @move.image(point)) }
  }
}

spec fn shifts_of(symmetries: [Symmetry]) -> [Point] {
  symmetries.map(symmetry => symmetry.move.shift)
}

// These are the steps that make the lattice, each with its grounds, given those before it.
spec fn are_repeats_of(
  listed: [Symmetry],
  lattice: Lattice,
  survivors: [Survivor],
  limits: Limits,
) -> Bool {
  opaque
  lattice.is_made_of(shifts_of(listed)) and every at, symmetry in listed {
    symmetry.move.turn is :upright and any known: Lattice {
      known.is_made_of(shifts_of(listed[..at])) and symmetry.is_grounded(known, survivors, limits)
    }
  }
}

// The list has just the group's repeats and then its other moves, each with its grounds.
pub spec fn account_for(
  symmetries: [Symmetry],
  group: Group,
  survivors: [Survivor],
  limits: Limits,
) -> Bool {
  repeats = symmetries.size - group.moves.size + 1
  repeats >= 0
    and are_repeats_of(symmetries[..repeats], group.lattice, survivors, limits)
    and every at in repeats..symmetries.size {
      symmetries[at].move == group.moves[at - repeats + 1]
        and symmetries[at].is_grounded(group.lattice, survivors, limits)
    }
}

// All of the survivors voted, every symmetry has enough evidence, and few enough squares disagree.
pub spec fn Finding.is_within(self, survivors: [Survivor], limits: Limits) -> Bool {
  @poll.voters == survivors
    and account_for(@symmetries, @poll.group, survivors, limits)
    and survivors.count(survivor => disagrees(survivor, @poll.group, survivors))
      <= limits.mismatches
}

// None of these squares disagrees.
pub spec fn Finding.keeps(self, squares: [Survivor]) -> Bool {
  every square in squares { not disagrees(square, @poll.group, @poll.voters) }
}

// Holds the vote, and returns none if too many surviving squares disagree with it.
pub fn poll_within(group: Group, survivors: [Survivor], limits: Limits) -> Poll? {
  poll = Poll(group, survivors)
  if poll.mismatches(survivors) <= limits.mismatches { poll } else { none }
}
