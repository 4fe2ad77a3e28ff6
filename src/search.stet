// Finds the symmetries that the surviving squares support.
import ./chart { Chart, Survivor }
import ./evidence { Limits, Overlay }
import ./grid { Frame, Point }
import ./group { Group }
import ./lattice { Lattice }
import ./moves { Move }
import ./poll { Poll }

// An accepted move, and how many surviving squares it overlaps.
pub data Symmetry { move: Move, overlap: Int }

pub data Finding { poll: Poll, symmetries: List<Symmetry> = [] }

// Holds the vote, and returns none if too many surviving squares disagree with it.
fn poll_within(group: Group, survivors: [Survivor], limits: Limits) -> Poll? {
  poll = Poll(group, survivors)
  if poll.mismatches(survivors) <= limits.mismatches { poll } else { none }
}

// Every step from one square of the chart to a later one, shortest first. Among equals, the one
// nearest to horizontal comes first, and then the one to the right.
fn steps_within(frame: Frame) -> List<Point> {
  reach = Frame { left: 1 - frame.width, width: 2 * frame.width, height: frame.height }
  reach.points()
    .filter(step => step.x < frame.width and (step.y > 0 or step.x > 0))
    .sorted_by(step => (step.dot(step), step.y, -step.x))
}

// Adds the first step that goes in a new direction and fits. Returns false if there is none.
fn Finding.add_repeat(edit self, steps: [Point], survivors: [Survivor], limits: Limits) -> Bool {
  overlay = Overlay(survivors, @poll.group.lattice)
  var tried = Set<Point>()
  for step in steps {
    lattice = overlay.lattice.with_repeat(step) else continue
    if not tried.add(overlay.lattice.fold(step)) { continue }

    move = Move { shift: step }
    fit = overlay.fit(move, limits) else continue
    @poll = poll_within(Group(lattice), survivors, limits) else continue
    @symmetries.push(Symmetry { move, overlap: fit.overlap })
    return true
  }

  false
}

pub fn discover(chart: Chart, limits: Limits) -> Finding {
  survivors = chart.survivors()
  steps = steps_within(chart.frame())
  var found = Finding { poll: Poll(Group(Lattice {}), survivors) }
  for _ in 0..2 {
    if not found.add_repeat(steps, survivors, limits) { break }
  }

  found
}
