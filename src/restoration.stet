// The whole job, from a chart to all that is shown about it.
import ./chart { Chart }
import ./evidence { Limits }
import ./floor { Floor }
import ./grid { Point }
import ./group { Group }
import ./patch
import ./search { Symmetry }

pub data Restoration {
  chart: Chart,
  limits: Limits,
  group: Group,
  symmetries: List<Symmetry>,
  floor: Floor,
  patch: List<Point>,
}

pub fn restore(chart: Chart, limits: Limits, margin: Size) -> Restoration {
  // Whatever the search finds, every surviving square is on the floor in its own color.
  claim every y in 0..chart.rows.size, x in 0..chart.width {
    result.floor.frame.has(Point { x, y })
      and if chart.rows[y][x] is some(color) { result.floor.at(Point { x, y }).color() == color }
  }

  found = search.discover(chart, limits)
  Restoration {
    chart,
    limits,
    group: found.poll.group,
    symmetries: found.symmetries,
    floor: floor.mend(chart, found.poll, floor.extended_frame(chart, found.poll, margin)),
    patch: patch.generating_patch(found.poll.group, chart.frame()),
  }
}
