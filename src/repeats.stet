// Finds the shortest repeats that fit.
import ./chart { Color, Survivor }
import ./evidence { Limits, Overlay }
import ./finding { Finding, Grounds, Symmetry, one_more_repeat }
import ./grid { Frame, Point }
import ./group { Group }
import ./lattice { Lattice }
import ./moves { Move }
import ./poll { Poll, ballots_for, disagrees }

part proofs/repeats

// Every step from one square of the chart to a later one, shortest first. Among equals, the one
// nearest to horizontal comes first, and then the one to the right.
pub fn steps_within(frame: Frame) -> List<Point> {
  reach = Frame { left: 1 - frame.width, width: 2 * frame.width, height: frame.height }
  reach.points()
    .filter(step => step.x < frame.width and (step.y > 0 or step.x > 0))
    .sorted_by(step => (step.length_squared(), step.y, -step.x))
}

// A search for repeats alone, and what it has found so far.
pub type RepeatSearch {
  pub readonly survivors: [Survivor],
  pub readonly limits: Limits,
  pub readonly steps: [Point],  // The steps to try, in order.
  details: [Survivor] = [],     // The squares of the details that it heeds.
  pub readonly found: Finding,
}
  claim @found.is_within(@survivors, @limits) and @found.poll.group.moves.size == 1

// A search that has found nothing yet, and heeds no details.
pub fn RepeatSearch.new(survivors: [Survivor], limits: Limits, steps: [Point]) -> RepeatSearch {
  proved require are_apart(survivors)
  claim result.survivors == survivors and result.limits == limits

  found = Finding { poll: Poll(Group(Lattice {}), survivors) }
  proof nothing_disagrees_at_first(survivors, found.poll.group)
  RepeatSearch { survivors, limits, steps, found }
}

// The same search, which from now on refuses the repeats that go against these details.
pub fn RepeatSearch.heeding(self, details: [Survivor]) -> RepeatSearch {
  RepeatSearch { ..self, details }
}

// No more squares can disagree than survived, which keeps a huge allowance from overflowing.
pub fn RepeatSearch.with_twice_the_allowance(self) -> RepeatSearch {
  mismatches = 2 * min(@limits.mismatches, @survivors.size)
  RepeatSearch { ..self, limits: Limits { ..@limits, mismatches } }
}

pub fn RepeatSearch.tile(self) -> read Lattice { @found.poll.group.lattice }

pub fn RepeatSearch.keeps_details(self) -> Bool { @found.poll.mismatches(@details) == 0 }

// Takes in the first of these steps that improves the repeats and fits, and returns its position.
pub fn RepeatSearch.add_repeat(edit self, steps: [Point]) -> Int? {
  overlay = Overlay(@survivors, @tile())
  known = overlay.lattice
  var tried = Set<Point>()
  for at, forward in steps {
    // Between two repeats, whatever a longer step would add, a shorter one adds too.
    if known.repeats is [a, b]
        and forward.length_squared() > max(a.length_squared(), b.length_squared()) {
      break
    }

    // More squares can land on survivors one way than the other, so either may have the evidence.
    for step in [forward, forward.times(-1)] {
      lattice = known.improved_by(step) else break
      if not tried.add(known.fold(step)) { continue }

      move = Move { shift: step }
      grounds: Grounds = if known.implies(move) {
        :repeats
      } else {
        match overlay.weigh(move, @limits) {
          :fits(fit) => :overlap(fit.overlap)
          :too_little => continue
          :contradicted => break
        }
      }

      symmetry = Symmetry { move, grounds }
      proof one_more_repeat(@found.symmetries, known, symmetry, lattice, @survivors, @limits)
      poll = finding.poll_within(Group(lattice), @survivors, @limits) else break

      // Along a first repeat, a detail may tie with a stray that the second would outvote. So that
      // one is refused only if it sets details against each other.
      disputed = if known.repeats.is_empty() {
        Poll(poll.group, @details).mismatches(@details)
      } else {
        poll.mismatches(@details)
      }

      if disputed > 0 { break }

      @found.poll = poll
      @found.symmetries.push(symmetry)
      return at
    }
  }

  none
}

// Each repeat lends evidence to the other steps, so a shorter one may fit only after a longer.
pub fn RepeatSearch.add_repeats(edit self) {
  while @add_repeat(@steps) is not none {}
}
