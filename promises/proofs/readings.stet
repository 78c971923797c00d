// Lemmas about a curve's rises, and its lowest and highest points.

part of proved

proof fn rises_cross_the_level(curve: Curve, to: Int) {
  require to < curve.points.size
  decreases to
  claim every k in curve.rises(0, to) {
    curve.points[k - 1].value < curve.level <= curve.points[k].value
  }

  if to > 0 { rises_cross_the_level(curve, to - 1) }
}

proof fn extremes_bound_each(curve: Curve, first: Int, end: Int) {
  require first < end, 0 <= first, end <= curve.points.size
  require every k in first..end { curve.points[k].value.is_finite() }
  decreases end - first

  spec top = curve.highest_point(first, end)
  claim every k in first..end {
    curve.points[curve.lowest_point(first, end)].value
      <= curve.points[k].value
      <= curve.points[top].value
  }

  claim every k in first..top { curve.points[k].value < curve.points[top].value }

  if end > first + 1 { extremes_bound_each(curve, first, end - 1) }
}
