// The values around one query point, and their reduction to the value at that point.
//
// They're gathered into a small dense array, the net, with the first axis varying fastest. Along
// each axis, layer 0 is at the position's anchor and layer 1 at its far point. Folding an axis
// interpolates its layers into layer 0, so once every axis is folded, net[0] is the answer.

import ./axis { Position }
import ./curve
import ./grid { Grid }

// One axis of the net. It has `width` layers, of `layer_size` values each.
// `run` is the signed distance from the anchor to the far point.
data Span { width: Size = 1, layer_size: Size = 1, fraction: F64 = 0.0, run: F64 = 0.0 }

// Scratch space, which is made once for a batch.
pub type Cell { spans: List<Span>, offsets: List<Int>, net: List<F64> }

pub fn Cell.new(grid: Grid) -> Cell {
  var size = 1
  for each_axis in grid.axes { size *= min(each_axis.points.size, 2) }

  Cell {
    spans: List.filled(grid.axes.size, Span {}),
    offsets: List.filled(size, 0),
    net: List.filled(size, 0.0),
  }
}

// Fills the net with the values around a position on each axis.
pub fn Cell.gather(edit self, grid: Grid, positions: [Position]) {
  var size = 1, stride = 1, origin = 0
  for k, position in positions {
    width = if position.far == position.anchor { 1 } else { 2 }
    run = grid.axes[k].points[position.far] - grid.axes[k].points[position.anchor]
    @spans[k] = Span { width, layer_size: size, fraction: position.fraction, run }
    if width == 2 {
      @add_layer(1, size, (position.far - position.anchor) * stride)
    }

    origin += position.anchor * stride
    stride *= grid.axes[k].points.size
    size *= width
  }

  for i in 0..size { @net[i] = grid.values[origin + @offsets[i]] }
}

// Sets a layer's offsets to those of layer 0, moved by `step` in the grid's values.
inline fn Cell.add_layer(edit self, layer: Size, layer_size: Size, step: Int) {
  for i in 0..layer_size { @offsets[layer * layer_size + i] = @offsets[i] + step }
}

// Returns the value at the gathered positions, and uses up the net.
pub fn Cell.value(edit self) -> F64 { fold_all(edit @net, @spans) }

// Does the same as `value`, and also writes the slope along each axis.
pub fn Cell.value_and_slopes(edit self, edit slopes: [F64]) -> F64 {
  for k, span in reverse @spans {
    if span.width == 1 {
      slopes[k] = 0.0
      continue
    }

    // The rates along this axis are a small table of their own, over the axes that are left.
    // Dividing comes last, so that a slope too steep for a double is infinite and not NaN.
    fold_with_rates(edit @net, span)
    slopes[k] = fold_all(edit @net[span.layer_size..], @spans[..k]) / span.run
  }

  @net[0]
}

fn fold_all(edit net: [F64], spans: [Span]) -> F64 {
  for span in reverse spans { fold(edit net, span) }
  net[0]
}

inline fn fold(edit net: [F64], span: Span) {
  (size, t) = (span.layer_size, span.fraction)
  if t == 0.0 { return }
  for i in 0..size { net[i] = curve.line_at(net[i], net[size + i], t) }
}

// Also leaves in layer 1 how fast each value changes with the fraction.
inline fn fold_with_rates(edit net: [F64], span: Span) {
  (size, t) = (span.layer_size, span.fraction)
  for i in 0..size {
    (start, end) = (net[i], net[size + i])
    net[i] = curve.line_at(start, end, t)
    net[size + i] = end - start
  }
}
