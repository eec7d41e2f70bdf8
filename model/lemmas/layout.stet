part of layout

// `count_of` and `cell_at` take off the last axis. This takes off the first instead.
pub proof fn first_axis(axes: [Axis], position: [Size]) {
  require axes.size > 0, position.size == axes.size

  claim count_of(axes) == axes[0].labels.size * count_of(axes[1..])
  claim cell_at(axes, position)
    == position[0] * count_of(axes[1..]) + cell_at(axes[1..], position[1..])

  last = axes.size - 1
  if last > 0 {
    first_axis(axes[..last], position[..last])
    prove axes[..last][1..] == axes[1..][..last - 1]
      and position[..last][1..] == position[1..][..last - 1]
  }
}

// Every position has a cell.
pub proof fn cell_is_in_range(axes: [Axis], position: [Size]) {
  require is_position(axes, position)

  claim 0 <= cell_at(axes, position) < count_of(axes)

  last = axes.size - 1
  if last >= 0 { cell_is_in_range(axes[..last], position[..last]) }
}

// No two positions share a cell.
pub proof fn cells_differ(axes: [Axis], one: [Size], other: [Size]) {
  require is_position(axes, one), is_position(axes, other)
  require cell_at(axes, one) == cell_at(axes, other)

  claim one == other

  last = axes.size - 1
  if last >= 0 {
    prove one[last] == other[last]
      and cell_at(axes[..last], one[..last]) == cell_at(axes[..last], other[..last])
    cells_differ(axes[..last], one[..last], other[..last])
  }
}
