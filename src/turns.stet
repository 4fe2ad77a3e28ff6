// Finds the mirrors, rotations and sliding reflections that go with the repeats.
import ./chart { Survivor }
import ./evidence { Limits, Overlay }
import ./finding { Finding, Symmetry }
import ./grid { Frame, Point }
import ./group { Group }
import ./lattice { Lattice }
import ./moves { Move, Turn }

// Every move with this turn that lays part of the chart over itself, apart from those that differ
// only by whole repeats, and those that would bring in a new repeat.
fn moves_with(turn: Turn, frame: Frame, lattice: Lattice) -> List<Move> {
  if not lattice.allows(turn) { return [] }

  far = Point { x: frame.width - 1, y: frame.height - 1 }
  turned = turn.apply(far)
  reach = grid.frame_around([grid.origin, far, turned.times(-1), far.minus(turned)])
  shifts = Set.of(reach.points().map(shift => lattice.fold(shift)))
  repeats_alone = Group(lattice)
  shifts
    .map(shift => Move { turn, shift })
    .filter(move => repeats_alone.with_move(move) is not none)
}

// Among equally good moves, the simpler kind is tried first. An anticlockwise turn always comes
// with a clockwise one.
const turns_to_try: List<Turn> = [
  :flip_vertical,
  :flip_horizontal,
  :flip_falling,
  :flip_rising,
  :half,
  :clockwise,
]

// The mirrors, rotations and sliding reflections that fit by themselves, the best supported first.
fn candidates(overlay: Overlay, frame: Frame, limits: Limits) -> List<Move> {
  var implied = List<Move>(), scored = List<(Move, Int)>()
  for turn in turns_to_try {
    // Turned on its side, a long thin chart can't overlap much of itself, wherever it's put.
    side = min(frame.width, frame.height)
    if turn.xx == 0 and overlay.lattice.repeats.is_empty() and side * side < limits.evidence {
      continue
    }

    for move in moves_with(turn, frame, overlay.lattice) {
      if overlay.lattice.implies(move) {
        implied.push(move)
      } else if overlay.weigh(move, limits) is :fits(fit) {
        scored.push((move, fit.overlap - 2 * fit.clashes))
      }
    }
  }

  implied + scored.sorted_by(((_, agreeing)) => -agreeing).map(((move, _)) => move)
}

// Returns none unless every one of the moves has grounds of its own.
fn justify(moves: [Move], overlay: Overlay, limits: Limits) -> List<Symmetry>? {
  proved require every move in moves { overlay.lattice.is_kept_by(move.turn) }
  claim if result is some(found) {
    found.size == moves.size and every at, symmetry in found {
      symmetry.move == moves[at] and symmetry.is_grounded(overlay.lattice, overlay.squares, limits)
    }
  }

  var symmetries = List<Symmetry>()
  for move in moves {
    if overlay.lattice.implies(move) {
      symmetries.push(Symmetry { move, grounds: :repeats })
    } else {
      :fits(fit) = overlay.weigh(move, limits) else return none
      symmetries.push(Symmetry { move, grounds: :overlap(fit.overlap) })
    }
  }

  symmetries
}

// Each candidate by itself, and then the reflections in pairs. A stray square ties with its one
// mirror image, so both count as mismatches until a second mirror outvotes it. Every group is made
// by one move or by two reflections, so nothing else has to be tried together.
fn proposals(singles: [Move]) -> List<List<Move>> {
  var all = singles.map(move => List.filled(1, move))
  reflections = singles.filter(move => move.turn.is_flip())
  for at, first in reflections {
    for second in reflections[at + 1..] {
      if first.turn != second.turn { all.push([first, second]) }
    }
  }

  all
}

// A search for the turns that go with some repeats, and what it has found so far.
type TurnSearch { survivors: [Survivor], limits: Limits, overlay: Overlay, found: Finding }
  claim @found.is_within(@survivors, @limits)
  claim @overlay.lattice == @found.poll.group.lattice and @overlay.squares == @survivors

// Adds each proposal that still fits along with those before it, and with all that they imply,
// unless it would ring one of the `spared` squares.
fn TurnSearch.add_fitting(edit self, singles: [Move], spared: [Survivor]) {
  proved require @found.keeps(spared)
  claim @found.keeps(spared)

  for proposal in proposals(singles) {
    if proposal.all(move => @found.poll.group.has_turn(move.turn)) { continue }

    group = @found.poll.group.with_moves(proposal) else continue
    added = group.moves[@found.poll.group.moves.size..]
    symmetries = justify(added, @overlay, @limits) else continue
    poll = finding.poll_within(group, @survivors, @limits) else continue
    if poll.mismatches(spared) > 0 { continue }

    @found.poll = poll
    @found.symmetries += symmetries
  }
}

// The moves that lay no sound stone on one of another color. Any other move rings one of them,
// whatever it's taken with, and this saves holding a vote to find that out. A sound stone is one
// that the repeats alone don't ring, so those that are repeats of each other have one color.
fn without_clashes(moves: [Move], sound: [Survivor], lattice: Lattice) -> List<Move> {
  overlay = Overlay(sound, lattice)
  moves.filter(move => not overlay.has_clash(move))
}

// Adds the mirrors, rotations and sliding reflections to the repeats, and rings none of the
// details.
pub fn with_turns(
  take repeats: Finding,
  frame: Frame,
  survivors: [Survivor],
  details: [Survivor],
  limits: Limits,
) -> Finding {
  proved require repeats.is_within(survivors, limits) and repeats.keeps(details)
  proved require every square in details { survivors.has(square) }
  claim result.is_within(survivors, limits) and result.keeps(details)
  claim result.poll.group.lattice == repeats.poll.group.lattice

  overlay = Overlay(survivors, repeats.poll.group.lattice)
  singles = candidates(overlay, frame, limits)
  var search = TurnSearch { survivors, limits, overlay, found: repeats }

  // With few tiles, a false move can fit by ringing a stone. So on an all-over floor, those that
  // ring no further stone go first.
  if search.overlay.lattice.repeats.size == 2 and not singles.is_empty() {
    sound = survivors.filter(each => search.found.poll.verdict_at(each.at) == :winner(each.color))
    exact = without_clashes(singles, sound, search.overlay.lattice)
    search.add_fitting(exact, spared: sound)
  }

  search.add_fitting(singles, spared: details)
  search.found
}
