// Lemmas about a caller's strides, and about the order that its values are packed in.

part of grid

spec fn have_points(specs: [AxisSpec]) -> Bool {
  every described in specs { described.points.size > 0 }
}

// These are the furthest that the first k axes' strides lead, below and above the first value.
spec fn reach_down(specs: [AxisSpec], k: Int) -> Int {
  if 0 < k <= specs.size { reach_down(specs, k - 1) + min(reach_of(specs[k - 1]), 0) } else { 0 }
}

spec fn reach_up(specs: [AxisSpec], k: Int) -> Int {
  if 0 < k <= specs.size { reach_up(specs, k - 1) + max(reach_of(specs[k - 1]), 0) } else { 0 }
}

spec fn reach_of(described: AxisSpec) -> Int { described.stride * (described.points.size - 1) }

// Every grid point is within reach, and two corners of the table are at its limits.
proof fn reach_decides(specs: [AxisSpec], first: Int, size: Int) {
  spec rank = specs.size

  require have_points(specs)

  claim reach_down(specs, rank) <= 0 <= reach_up(specs, rank)
  claim stays_inside(specs, first, size)
    == (first + reach_down(specs, rank) >= 0 and first + reach_up(specs, rank) < size)

  // No grid point is out of reach.
  prove every indexes: [Int] {
    if are_indexes(indexes, specs) {
      reach_down(specs, rank) <= strided(specs, indexes, rank) <= reach_up(specs, rank)
    }
  } by {
    is_within_reach(specs, indexes, rank)
  }

  lowest = specs.map(each => if each.stride < 0 { each.points.size - 1 } else { 0 })
  highest = specs.map(each => if each.stride > 0 { each.points.size - 1 } else { 0 })
  corners_reach_furthest(specs, lowest, highest, rank)

  // The limits are grid points themselves, so they have to be inside.
  prove are_indexes(lowest, specs) and are_indexes(highest, specs)
}

proof fn is_within_reach(specs: [AxisSpec], indexes: [Int], k: Int) {
  require are_indexes(indexes, specs), 0 <= k <= specs.size
  decreases k
  claim reach_down(specs, k) <= strided(specs, indexes, k) <= reach_up(specs, k)

  if k > 0 { is_within_reach(specs, indexes, k - 1) }
}

proof fn corners_reach_furthest(specs: [AxisSpec], lowest: [Int], highest: [Int], k: Int) {
  require have_points(specs), lowest.size == specs.size, highest.size == specs.size
  require 0 <= k <= specs.size
  require every j, each in specs {
    lowest[j] == (if each.stride < 0 { each.points.size - 1 } else { 0 })
      and highest[j] == (if each.stride > 0 { each.points.size - 1 } else { 0 })
  }

  decreases k
  claim strided(specs, lowest, k) == reach_down(specs, k)
  claim strided(specs, highest, k) == reach_up(specs, k)

  if k > 0 { corners_reach_furthest(specs, lowest, highest, k - 1) }
}

proof fn count_grows(specs: [AxisSpec], j: Int, k: Int) {
  require have_points(specs), 0 <= j <= k <= specs.size
  decreases k
  claim 1 <= point_count(specs, j) <= point_count(specs, k)

  if k > 0 { count_grows(specs, min(j, k - 1), k - 1) }
}

// This is `offset_of`, before there are any axes to work it out from.
spec fn packed_at(specs: [AxisSpec], indexes: [Int], k: Int) -> Int {
  if 0 < k <= indexes.size {
    packed_at(specs, indexes, k - 1) + indexes[k - 1] * point_count(specs, k - 1)
  } else {
    0
  }
}

proof fn copies_pack_alike(axes: [Axis], specs: [AxisSpec], indexes: [Int], k: Int) {
  require are_copies(axes, specs), 0 <= k <= specs.size
  decreases k
  claim stride_of(axes, k) == point_count(specs, k)
  claim offset_of(axes, indexes, k) == packed_at(specs, indexes, k)

  if k > 0 { copies_pack_alike(axes, specs, indexes, k - 1) }
}

// Says that each grid point which has been packed so far has the caller's value.
spec fn is_packed(packed: [F64], specs: [AxisSpec], values: [F64], first: Int) -> Bool {
  every indexes: [Int] {
    to = packed_at(specs, indexes, specs.size)
    from = first + strided(specs, indexes, specs.size)
    if are_indexes(indexes, specs) and 0 <= to < packed.size {
      0 <= from < values.size and identical(packed[to], values[from])
    }
  }
}

proof fn packs_one_more(
  packed: [F64],
  specs: [AxisSpec],
  values: [F64],
  first: Int,
  indexes: [Int],
) {
  spec rank = specs.size
  spec from = first + strided(specs, indexes, rank)

  require is_packed(packed, specs, values, first), are_indexes(indexes, specs)
  require packed_at(specs, indexes, rank) == packed.size, 0 <= from < values.size

  claim is_packed(packed + [values[from]], specs, values, first)

  prove every other: [Int] {
    if are_indexes(other, specs) and packed_at(specs, other, rank) == packed.size {
      strided(specs, other, rank) == strided(specs, indexes, rank)
    }
  } by {
    no_two_points_pack_together(specs, other, indexes, rank)
  }
}

proof fn packs_inside(specs: [AxisSpec], indexes: [Int], k: Int) {
  require are_indexes(indexes, specs), 0 <= k <= specs.size
  decreases k
  claim 0 <= packed_at(specs, indexes, k) < point_count(specs, k)

  if k > 0 { packs_inside(specs, indexes, k - 1) }
}

proof fn no_two_points_pack_together(specs: [AxisSpec], a: [Int], b: [Int], k: Int) {
  require are_indexes(a, specs), are_indexes(b, specs), 0 <= k <= specs.size
  require packed_at(specs, a, k) == packed_at(specs, b, k)
  decreases k
  claim strided(specs, a, k) == strided(specs, b, k)

  if k > 0 {
    packs_inside(specs, a, k - 1)
    packs_inside(specs, b, k - 1)

    // The earlier axes together are less than one step of this one.
    prove a[k - 1] == b[k - 1]
    no_two_points_pack_together(specs, a, b, k - 1)
  }
}

proof fn zeros_come_first(specs: [AxisSpec], indexes: [Int], k: Int) {
  require every index in indexes { index == 0 }
  decreases k
  claim packed_at(specs, indexes, k) == 0 and strided(specs, indexes, k) == 0

  if k > 0 { zeros_come_first(specs, indexes, k - 1) }
}

proof fn changing_an_index(specs: [AxisSpec], indexes: [Int], at: Int, index: Int, k: Int) {
  spec changed = indexes.with_item_at(at, index)
  spec step = if at < k { index - indexes[at] } else { 0 }

  require indexes.size == specs.size, 0 <= at < specs.size, 0 <= k <= specs.size
  decreases k

  claim packed_at(specs, changed, k) == packed_at(specs, indexes, k) + step * point_count(specs, at)
  claim strided(specs, changed, k) == strided(specs, indexes, k) + step * specs[at].stride

  if k > 0 { changing_an_index(specs, indexes, at, index, k - 1) }
}

proof fn packing_makes_a_copy(packed: Grid, specs: [AxisSpec], values: [F64], first: Int) {
  spec rank = specs.size

  require are_copies(packed.axes, specs), packed.values.size == point_count(specs, rank)
  require is_packed(packed.values, specs, values, first)

  claim packed.is_copy_of(specs, values, first)

  prove every indexes: [Int] {
    at = first + strided(specs, indexes, rank)
    if are_indexes(indexes, specs) { 0 <= at < values.size and packed.stores(indexes, values[at]) }
  } by {
    if are_indexes(indexes, specs) {
      copies_pack_alike(packed.axes, specs, indexes, rank)
      packs_inside(specs, indexes, rank)
    }
  }
}

proof fn offset_is_inside(axes: [Axis], indexes: [Int], k: Int) {
  require indexes.size == axes.size, 0 <= k <= axes.size
  require every j in 0..axes.size { 0 <= indexes[j] < axes[j].points.size }
  decreases k
  claim 0 <= offset_of(axes, indexes, k) < stride_of(axes, k)

  if k > 0 { offset_is_inside(axes, indexes, k - 1) }
}

pub proof fn stride_is_positive(axes: [Axis], k: Int) {
  decreases k
  claim stride_of(axes, k) > 0

  if k > 0 { stride_is_positive(axes, k - 1) }
}
