import ./samples

test "every kind of group gets its standard name" {
  for (expected, group) in samples.catalog() { expect name(group) == expected }
}

test "a slant has a mirror exactly when one is drawn" {
  for (_, group) in samples.catalog() {
    axes = landmarks.axes(group, grid.Frame { width: 24, height: 24 })
    for slant in Slant.all {
      expect has_mirror(group, slant) == axes.any(axis => axis.slant == slant and axis.is_mirror)
      expect group.has_turn(slant.flip) == axes.any(axis => axis.slant == slant)
    }
  }
}
