// Inductions over a query's axes.

part of surface

proof fn nothing_is_folded(query: Query, k: Int) {
  require 0 <= k <= query.rank(), every position in query.positions { position.fraction == 0.0 }
  decreases query.rank() - k
  claim identical(query.folded(k, query.anchors()), query.control(query.rank(), query.anchors()))

  if k < query.rank() { nothing_is_folded(query, k + 1) }
}

proof fn anchors_are_kept(query: Query, done: Int) {
  require 0 <= done <= query.rank()
  decreases done
  claim identical(query.control(done, query.anchors()), query.control(0, query.anchors()))

  if done > 0 { anchors_are_kept(query, done - 1) }
}

proof fn weights_are_sound(along: Axis, point: Int, across: Int) {
  require point != across
  claim if weights_of(along, point, across) is some(weights) { weights.are_sound() }

  (xs, outer) = (along.points, 2 * point - across)
  if 0 <= outer < xs.size and 0 <= point < xs.size and 0 <= across < xs.size {
    floats.difference_is_finite(xs[across], xs[point])
    floats.difference_is_finite(xs[outer], xs[point])
    prove xs[across] != xs[point] and xs[outer] != xs[point]
  }
}

spec fn is_between(value: F64, a: F64, b: F64) -> Bool { a <= value <= b or b <= value <= a }

proof fn control_is_between(
  outer: F64,
  start: F64,
  end: F64,
  along: Axis,
  point: Int,
  across: Int,
) {
  require is_in_range(outer), is_in_range(start), is_in_range(end), point != across
  claim is_between(control_beside(outer, start, end, weights_of(along, point, across)), start, end)

  weights_are_sound(along, point, across)
}

proof fn controls_are_in_range(query: Query, done: Int, layers: [Int]) {
  spec k = done - 1

  require query.has(layers), 0 <= done <= query.rank()
  decreases done

  claim is_in_range(query.control(done, layers))
  claim if done > 0 and layers[k] >= 2 {
    start = query.control(k, layers.with_item_at(k, 0))
    end = query.control(k, layers.with_item_at(k, 1))
    is_between(query.control(done, layers), start, end)
  }

  if done > 0 {
    controls_are_in_range(query, k, layers)
    if layers[k] >= 2 {
      controls_are_in_range(query, k, layers.with_item_at(k, 0))
      controls_are_in_range(query, k, layers.with_item_at(k, 1))
      here = query.control(k, layers)
      start = query.control(k, layers.with_item_at(k, 0))
      end = query.control(k, layers.with_item_at(k, 1))
      Position { anchor, far, .. } = query.positions[k]
      control_is_between(here, start, end, query.grid.axes[k], anchor, far)

      // Layer 3 is the same, seen from the far point.
      control_is_between(here, end, start, query.grid.axes[k], far, anchor)
    }
  }
}

// Says that on each axis, the grid points that a query gives any weight to are beside the point.
spec fn is_around(query: Query, point: [F64]) -> Bool {
  point.size == query.rank() and every k in 0..query.rank() {
    Position { anchor, far, fraction } = query.positions[k]
    xs = query.grid.axes[k].points
    0.0 <= fraction <= 1.0
      and is_beside(anchor, xs, point[k])
      and (fraction == 0.0 or is_beside(far, xs, point[k]))
  }
}

// Says that these layers have a part in the query's value.
spec fn are_used(layers: [Int], query: Query) -> Bool {
  query.has(layers)
    and every k in 0..query.rank() { layers[k] == 0 or query.positions[k].fraction != 0.0 }
}

proof fn controls_stay_within(query: Query, point: [F64], done: Int, layers: [Int]) {
  require is_around(query, point), are_used(layers, query), 0 <= done <= query.rank()
  require every k in done..query.rank() { layers[k] < 2 }
  decreases done
  claim is_within_corners(query.control(done, layers), query.grid, point)

  k = done - 1
  controls_are_in_range(query, done, layers)
  if done == 0 {
    // With no control values left, the layers name a corner.
    prove is_corner(query.indexes(layers), query.grid.axes, point)
  } else if layers[k] < 2 {
    controls_stay_within(query, point, k, layers)
  } else {
    controls_stay_within(query, point, k, layers.with_item_at(k, 0))
    controls_stay_within(query, point, k, layers.with_item_at(k, 1))
  }
}

proof fn folding_stays_within(query: Query, point: [F64], k: Int, layers: [Int]) {
  require is_around(query, point), are_used(layers, query), 0 <= k <= query.rank()
  decreases query.rank() - k
  claim is_within_corners(query.folded(k, layers), query.grid, point)

  if k == query.rank() {
    controls_stay_within(query, point, k, layers)
  } else if query.positions[k].fraction == 0.0 {
    folding_stays_within(query, point, k + 1, layers)
  } else {
    folding_stays_within(query, point, k + 1, layers.with_item_at(k, 0))
    folding_stays_within(query, point, k + 1, layers.with_item_at(k, 1))
    if query.width(k) == 4 {
      folding_stays_within(query, point, k + 1, layers.with_item_at(k, 2))
      folding_stays_within(query, point, k + 1, layers.with_item_at(k, 3))
    }
  }
}

proof fn folds_are_in_range(query: Query, k: Int, layers: [Int]) {
  spec value = query.folded(k, layers)

  require query.has(layers), 0 <= k <= query.rank()
  decreases query.rank() - k

  claim is_in_range(value) or value.is_nan()
  claim if (every position in query.positions { 0.0 <= position.fraction <= 1.0 }) {
    is_in_range(value)
  }

  if k == query.rank() {
    controls_are_in_range(query, k, layers)
  } else if query.positions[k].fraction == 0.0 {
    folds_are_in_range(query, k + 1, layers)
  } else {
    folds_are_in_range(query, k + 1, layers.with_item_at(k, 0))
    folds_are_in_range(query, k + 1, layers.with_item_at(k, 1))
    if query.width(k) == 4 {
      folds_are_in_range(query, k + 1, layers.with_item_at(k, 2))
      folds_are_in_range(query, k + 1, layers.with_item_at(k, 3))
    }
  }
}

// Says that two queries' layers differ only in how they name one grid point of one axis.
spec fn are_alike(a: Query, of_a: [Int], b: Query, of_b: [Int], along: Int) -> Bool {
  identical(a.grid, b.grid)
    and of_a.size == a.rank()
    and of_b.size == b.rank()
    and 0 <= along < a.rank()
    and a.positions[along].fraction == 0.0
    and b.positions[along].fraction == 0.0
    and of_a[along] < 2
    and of_b[along] < 2
    and a.index(along, of_a[along]) == b.index(along, of_b[along])
    and every k in 0..a.rank() {
      k == along or (identical(a.positions[k], b.positions[k]) and of_a[k] == of_b[k])
    }
}

proof fn controls_agree(a: Query, of_a: [Int], b: Query, of_b: [Int], along: Int, done: Int) {
  require are_alike(a, of_a, b, of_b, along), 0 <= done <= a.rank()
  decreases done
  claim identical(a.control(done, of_a), b.control(done, of_b))

  k = done - 1
  if done == 0 {
    prove a.indexes(of_a) == b.indexes(of_b)
  } else {
    controls_agree(a, of_a, b, of_b, along, k)
    if k != along {
      controls_agree(a, of_a.with_item_at(k, 0), b, of_b.with_item_at(k, 0), along, k)
      controls_agree(a, of_a.with_item_at(k, 1), b, of_b.with_item_at(k, 1), along, k)
    }
  }
}

proof fn folds_agree(a: Query, of_a: [Int], b: Query, of_b: [Int], along: Int, k: Int) {
  require are_alike(a, of_a, b, of_b, along), 0 <= k <= a.rank()
  decreases a.rank() - k
  claim identical(a.folded(k, of_a), b.folded(k, of_b))

  if k == a.rank() {
    controls_agree(a, of_a, b, of_b, along, k)
  } else if a.positions[k].fraction == 0.0 {
    folds_agree(a, of_a, b, of_b, along, k + 1)
  } else {
    folds_agree(a, of_a.with_item_at(k, 0), b, of_b.with_item_at(k, 0), along, k + 1)
    folds_agree(a, of_a.with_item_at(k, 1), b, of_b.with_item_at(k, 1), along, k + 1)
    folds_agree(a, of_a.with_item_at(k, 2), b, of_b.with_item_at(k, 2), along, k + 1)
    folds_agree(a, of_a.with_item_at(k, 3), b, of_b.with_item_at(k, 3), along, k + 1)
  }
}
