// The values around one query point, and their reduction to the value at that point.
//
// They're gathered into a small dense array, the net, with the first axis varying fastest. Along
// each axis, layer 0 is at the position's anchor and layer 1 at its far point. Folding an axis
// interpolates its layers into layer 0, so once every axis is folded, net[0] is the answer.
//
// A curved axis has two more layers. They're gathered from the next grid point out on each side,
// and then replaced by Bezier control values. Every axis gets its control values before any axis is
// folded. That keeps them all within the cell's corners, and makes the surface a plain cubic along
// each axis, whose crossings an inverse lookup can count. Running PCHIP on one axis's results to
// fold the next, as is usual, would give a cubic only along the last.

part proofs/cell, proofs/fold

import ./axis { Axis, Position }
import ./curve { Cubic, Weights }
import ./grid { Grid, offset_of, stride_of }
import ./profile { Arc }
import ./surface { Query, control_beside, weights_of }

// How many layers an axis has in the net.
table Shape | width: Size {
  level     | 1
  straight  | 2
  curved    | 4
}

// One axis of the net. `run` is the signed distance from the anchor to the far point.
data Span { shape: Shape = :level, layer_size: Size = 1, fraction: F64 = 0.0, run: F64 = 0.0 }

// Scratch space, which is made once for a batch.
pub type Cell { spans: List<Span>, offsets: List<Int>, net: List<F64> }
  claim @offsets.size > 0 and @offsets[0] == 0 and @net.size > 0

// Says that the net has been gathered for a query, and hasn't been used up.
pub spec fn Cell.holds(self, query: Query) -> Bool {
  @spans.size == query.rank()
    and (every k in 0..query.rank() { is_span_of(@spans[k], query, k) })
    and has_controls(@net, query, query.rank())
}

pub fn Cell.new(grid: Grid) -> Cell {
  var size = 1
  for each_axis in grid.axes {
    size *= if each_axis.is_curved() { Shape.curved.width } else { min(each_axis.points.size, 2) }
  }

  Cell {
    spans: List.filled(grid.axes.size, Span {}),
    offsets: List.filled(size, 0),
    net: List.filled(size, 0.0),
  }
}

// Fills the net for a position on each axis.
pub fn Cell.gather(edit self, grid: Grid, positions: [Position]) {
  spec query = surface.query_of(grid, positions)
  require positions.size == @spans.size, positions.size == grid.axes.size
  proved require every k in 0..min(positions.size, grid.axes.size) {
    grid.axes[k].has(positions[k])
  }

  claim @holds(query)

  var size = 1, stride = 1, origin = 0
  for k, position in positions {
    invariant size == net_size(query, k) and stride == stride_of(grid.axes, k)
    invariant @offsets.size > 0 and @offsets[0] == 0 and are_offsets(@offsets, origin, query, k)
    invariant every j in 0..k { is_span_of(@spans[j], query, j) }

    spec before = @offsets
    Position { anchor, far, fraction } = position
    along = grid.axes[k]
    shape = shape_at(along, position)
    run = along.points[far] - along.points[anchor]
    @spans[k] = Span { shape, layer_size: size, fraction, run }

    if shape != :level { @add_layer(1, size, (far - anchor) * stride) }
    if shape == :curved {
      // Past an end of the axis, the anchor fills the layer. It's never looked at.
      @add_layer(2, size, ((along.next_out(anchor, far) else anchor) - anchor) * stride)
      @add_layer(3, size, ((along.next_out(far, anchor) else anchor) - anchor) * stride)
    }

    // Each new layer is layer 0 moved to its own grid point, and layer 0 is as it was.
    prove has_layer(@offsets, query, k, 1),
      has_layer(@offsets, query, k, 2),
      has_layer(@offsets, query, k, 3)
    prove every i in 0..min(size, @offsets.size) { @offsets[i] == before[i] }
    origin += anchor * stride
    stride *= along.points.size
    size *= shape.width
  }

  for i in 0..size {
    invariant i <= @net.size and i <= @offsets.size

    @net[i] = grid.values[origin + @offsets[i]]
  }

  proof gathering(@net, @offsets, origin, query)
  for k, span in @spans {
    invariant has_controls(@net, query, k)

    spec before = @net
    if span.shape == :curved {
      place_controls(edit @net[..size], span.layer_size, grid.axes[k], positions[k])
    }

    proof placing_controls(before, @net, query, k)
  }
}

// An extension is straight, whatever the axis's curve.
fn shape_at(along: Axis, position: Position) -> Shape {
  if position.far == position.anchor { return :level }
  if along.is_curved() and position.fraction >= 0.0 { :curved } else { :straight }
}

// Sets a layer's offsets to those of layer 0, moved by `step` in the grid's values.
inline fn Cell.add_layer(edit self, layer: Size, layer_size: Size, step: Int) {
  proved require layer > 0, layer_size > 0
  claim is_moved(@offsets, layer, layer_size, step)
  claim @offsets.size == old @offsets.size
  claim every i in 0..layer * layer_size { @offsets[i] == (old @offsets)[i] }

  for i in 0..layer_size { @offsets[layer * layer_size + i] = @offsets[i] + step }
}

// Replaces an axis's outer layers with control values. Most of a smooth lookup's time goes here.
simd fn place_controls(edit net: [F64], size: Size, along: Axis, position: Position) {
  require net.size > 0
  claim are_placed(old net, net, size, along, position)

  at_anchor = weights_at(along, position.anchor, position.far)
  at_far = weights_at(along, position.far, position.anchor)
  half = 2 * size
  spec var done = 0
  for at in 0..net.size by 2 * half {
    invariant at == done * (4 * size)
    invariant every block in 0..done {
      is_placed(old net, net, block * (4 * size), size, at_anchor, at_far)
    }

    edit block = net[at..at + 2 * half]
    place_pair(block[..half], edit block[half..], at_anchor, at_far)
    spec done += 1
  }
}

// The layers are passed apart, so that the loops over them can be vectorized.
inline fn place_pair(inner: [F64], edit outer: [F64], at_anchor: Weights?, at_far: Weights?) {
  size = inner.size / 2
  place_layer(edit outer[..size], inner[..size], inner[size..], at_anchor)
  place_layer(edit outer[size..], inner[size..], inner[..size], at_far)
}

inline fn place_layer(edit outers: [F64], starts: [F64], ends: [F64], weights: Weights?) {
  require starts.size == outers.size, ends.size == outers.size
  claim every i in 0..outers.size {
    identical(outers[i], control_beside((old outers)[i], starts[i], ends[i], weights))
  }

  if weights is some(both) {
    for i in 0..outers.size {
      outers[i] = curve.control(outers[i], starts[i], ends[i], both)
    }
  } else {
    for i in 0..outers.size { outers[i] = curve.end_control(starts[i], ends[i]) }
  }
}

fn weights_at(along: Axis, point: Size, across: Size) -> Weights? {
  claim identical(result, weights_of(along, point, across))

  outer = try along.next_out(point, across)
  x = along.points[point]
  Weights.new((along.points[across] - x).abs(), (along.points[outer] - x).abs())
}

// Returns the value at the gathered positions, and uses up the net.
pub fn Cell.value(edit self, query: ProofOnly<Query>) -> F64 {
  proved require @holds(query)
  claim identical(result, query.value())

  proof folding_axes(@net, @spans, query, 0, query.anchors())
  fold_all(edit @net, @spans)
}

// Does the same as `value`, and also writes the slope along each axis.
pub fn Cell.value_and_slopes(edit self, edit slopes: [F64], query: ProofOnly<Query>) -> F64 {
  proved require @holds(query)
  claim identical(result, query.value())

  for k, span in reverse @spans {
    // Taking slopes only disturbs layers that have been folded already.
    invariant is_folded(@net, query, k, query.anchors())

    spec before = @net
    if span.shape == :level {
      slopes[k] = 0.0
      proof folding_an_axis(before, @net, span, query, k, query.anchors())
      continue
    }

    // The rates along this axis are a small table of their own, over the axes that are left.
    // Dividing comes last, so that a slope too steep for a double is infinite and not NaN.
    fold_with_rates(edit @net, span)
    slopes[k] = fold_all(edit @net[span.layer_size..], @spans[..k]) / span.run
    proof folding_an_axis(before, @net, span, query, k, query.anchors())
  }

  @net[0]
}

// Folds every axis but one, and returns the curve across the cell along that one. Its ends are
// exactly what `value` gives at those grid points. This uses up the net.
pub fn Cell.arc_along(edit self, k: Size, query: ProofOnly<Query>) -> Arc {
  proved require @holds(query), k < query.rank(), query.positions[k].fraction == 0.0
  claim identical(result, arc_of(query, k))

  Span { shape, layer_size, .. } = @spans[k]
  proof folding_axes(@net, @spans[k + 1..], query, k + 1, query.anchors())
  _ = fold_all(edit @net, @spans[k + 1..])
  spec layers = @net
  for layer in 0..shape.width {
    invariant every done in 0..layer {
      done * layer_size < @net.size
        and identical(@net[done * layer_size], query.layer_value(k, done))
    }

    proof if layer * layer_size < @net.size {
      prove identical(@net[layer * layer_size..], layers[layer * layer_size..])
      folding_a_layer(layers, @spans[..k], query, k, layer)
    }

    _ = fold_all(edit @net[layer * layer_size..], @spans[..k])
  }

  match shape {
    :level => :straight(@net[0], @net[0])
    :straight => :straight(@net[0], @net[layer_size])
    :curved => :curved(cubic_from(@net, 0, layer_size))
  }
}

pub spec fn arc_of(query: Query, k: Size) -> Arc {
  require k < query.rank()

  (start, end) = (query.layer_value(k, 0), query.layer_value(k, min(query.width(k) - 1, 1)))
  if query.width(k) < 4 { return :straight(start, end) }

  :curved(Cubic {
    start,
    near_start: query.layer_value(k, 2),
    near_end: query.layer_value(k, 3),
    end,
  })
}

fn fold_all(edit net: [F64], spans: [Span]) -> F64 {
  claim identical(net, after_folds(old net, spans)) and net.size > 0 and identical(result, net[0])

  for k, span in reverse spans {
    invariant identical(after_folds(net, spans[..k]), after_folds(old net, spans))

    fold(edit net, span)
  }

  net[0]
}

inline fn fold(edit net: [F64], span: Span) {
  claim identical(net, after_fold(old net, span))

  (size, t) = (span.layer_size, span.fraction)
  if t == 0.0 { return }

  if span.shape == :curved {
    for i in 0..size { net[i] = cubic_from(net, i, size).at(t) }
  } else {
    for i in 0..size { net[i] = curve.line_at(net[i], net[size + i], t) }
  }
}

// Also leaves in layer 1 how fast each value changes with the fraction.
inline fn fold_with_rates(edit net: [F64], span: Span) {
  claim every i in 0..min(span.layer_size, net.size) {
    identical(net[i], fold_at(old net, span, i))
  }

  (size, t) = (span.layer_size, span.fraction)
  if span.shape == :curved {
    for i in 0..size {
      cubic = cubic_from(net, i, size)
      net[i] = cubic.at(t)
      net[size + i] = cubic.rate(t)
    }
  } else {
    for i in 0..size {
      (start, end) = (net[i], net[size + i])
      net[i] = curve.line_at(start, end, t)
      net[size + i] = end - start
    }
  }
}

inline fn cubic_from(net: [F64], i: Size, layer_size: Size) -> Cubic {
  Cubic {
    start: net[i],
    end: net[layer_size + i],
    near_start: net[2 * layer_size + i],
    near_end: net[3 * layer_size + i],
  }
}
