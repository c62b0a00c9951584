// Lemmas that tie the net's flat layout to the layers that surface.stet names.

part of cell

// Returns how many of the net's values the first k axes make.
spec fn net_size(query: Query, k: Int) -> Int {
  claim result >= 1

  if 0 < k <= query.rank() { net_size(query, k - 1) * query.width(k - 1) } else { 1 }
}

// Returns a value's position in the net, going by its first k layers.
spec fn net_at(query: Query, layers: [Int], k: Int) -> Int {
  if 0 < k <= layers.size {
    net_at(query, layers, k - 1) + layers[k - 1] * net_size(query, k - 1)
  } else {
    0
  }
}

spec fn is_span_of(span: Span, query: Query, k: Int) -> Bool {
  0 <= k < query.rank()
    and span.shape.width == query.width(k)
    and span.layer_size == net_size(query, k)
    and identical(span.fraction, query.positions[k].fraction)
}

// Says that the offsets lead to the right grid points, going by the first k axes.
spec fn are_offsets(offsets: [Int], origin: Int, query: Query, k: Int) -> Bool {
  every layers: [Int] {
    at = net_at(query, layers, k)
    if query.has(layers) {
      0 <= at < offsets.size
        and origin + offsets[at] == offset_of(query.grid.axes, query.indexes(layers), k)
    }
  }
}

// Says that the net is full, and that the first `done` axes have their control values.
spec fn has_controls(net: [F64], query: Query, done: Int) -> Bool {
  done <= query.rank() and net_size(query, query.rank()) <= net.size and every layers: [Int] {
    at = net_at(query, layers, query.rank())
    if query.has(layers) {
      0 <= at < net.size and identical(net[at], query.control(done, layers))
    }
  }
}

proof fn is_in_net(query: Query, layers: [Int], k: Int) {
  require query.has(layers), 0 <= k <= query.rank()
  decreases k
  claim 0 <= net_at(query, layers, k) < net_size(query, k)

  if k > 0 { is_in_net(query, layers, k - 1) }
}

proof fn changing_a_layer(query: Query, layers: [Int], at: Int, layer: Int, k: Int) {
  spec step = if at < k { layer - layers[at] } else { 0 }

  require 0 <= at < layers.size, 0 <= k <= layers.size
  decreases k

  claim net_at(query, layers.with_item_at(at, layer), k)
    == net_at(query, layers, k) + step * net_size(query, at)

  if k > 0 { changing_a_layer(query, layers, at, layer, k - 1) }
}

// Says that a layer's offsets are those of layer 0, moved by `step`.
spec fn is_moved(offsets: [Int], layer: Int, size: Int, step: Int) -> Bool {
  layer >= 0
    and size >= 0
    and layer * size + size <= offsets.size
    and every i in 0..size { offsets[layer * size + i] == offsets[i] + step }
}

spec fn has_layer(offsets: [Int], query: Query, k: Int, layer: Int) -> Bool {
  require 0 <= k < query.rank()

  step = (query.index(k, layer) - query.index(k, 0)) * stride_of(query.grid.axes, k)
  layer >= query.width(k) or is_moved(offsets, layer, net_size(query, k), step)
}

spec fn is_gathered(value: F64, grid: Grid, at: Int) -> Bool {
  0 <= at < grid.values.size and identical(value, grid.values[at])
}

proof fn gathering(net: [F64], offsets: [Int], origin: Int, query: Query) {
  spec rank = query.rank()
  spec size = net_size(query, rank)

  require are_offsets(offsets, origin, query, rank), size <= net.size, size <= offsets.size
  require every i in 0..size { is_gathered(net[i], query.grid, origin + offsets[i]) }

  claim has_controls(net, query, 0)

  prove every layers: [Int] {
    at = net_at(query, layers, rank)
    if query.has(layers) {
      0 <= at < size and identical(net[at], query.control(0, layers))
    }
  } by {
    if query.has(layers) { is_in_net(query, layers, rank) }
  }
}

// Says that a block of four layers has its inner layers as they were, and control values in the
// others.
spec fn is_placed(
  before: [F64],
  after: [F64],
  at: Int,
  size: Int,
  at_anchor: Weights?,
  at_far: Weights?,
) -> Bool {
  at >= 0
    and size >= 0
    and at + 4 * size <= before.size
    and after.size == before.size
    and every i in at..at + size {
      (start, end) = (before[i], before[i + size])
      identical(after[i], start)
        and identical(after[i + size], end)
        and identical(
          after[i + 2 * size],
          control_beside(before[i + 2 * size], start, end, at_anchor),
        )
        and identical(after[i + 3 * size], control_beside(before[i + 3 * size], end, start, at_far))
    }
}

spec fn are_placed(
  before: [F64],
  after: [F64],
  size: Int,
  along: Axis,
  position: Position,
) -> Bool {
  at_anchor = weights_of(along, position.anchor, position.far)
  at_far = weights_of(along, position.far, position.anchor)
  every block: Int {
    at = block * (4 * size)
    if 0 <= at < before.size { is_placed(before, after, at, size, at_anchor, at_far) }
  }
}

// Returns which block of the first k axes' values these layers are in, going by the first `to`.
spec fn block_of(query: Query, layers: [Int], k: Int) -> Int {
  decreases query.rank() - k

  if 0 <= k < layers.size and k < query.rank() {
    layers[k] + query.width(k) * block_of(query, layers, k + 1)
  } else {
    0
  }
}

proof fn is_in_block(query: Query, layers: [Int], k: Int) {
  require query.has(layers), 0 <= k <= query.rank()
  decreases query.rank() - k
  claim block_of(query, layers, k) >= 0
  claim net_at(query, layers, query.rank())
    == block_of(query, layers, k) * net_size(query, k) + net_at(query, layers, k)

  if k < query.rank() { is_in_block(query, layers, k + 1) }
}

proof fn placing_one(before: [F64], after: [F64], query: Query, k: Int, layers: [Int]) {
  spec rank = query.rank()
  spec whole = net_size(query, rank)
  spec size = net_size(query, k)

  require 0 <= k < rank, query.width(k) == 4, query.has(layers), has_controls(before, query, k)
  require after.size == before.size, before.size <= 1 << 48
  require are_placed(before[..whole], after[..whole], size, query.grid.axes[k], query.positions[k])

  claim identical(after[net_at(query, layers, rank)], query.control(k + 1, layers))

  is_in_net(query, layers, k)
  is_in_net(query, layers, rank)
  is_in_block(query, layers, k + 1)
  changing_a_layer(query, layers, k, 0, rank)
  changing_a_layer(query, layers, k, 1, rank)
  prove query.has(layers.with_item_at(k, 0)) and query.has(layers.with_item_at(k, 1))

  Position { anchor, far, .. } = query.positions[k]
  at_anchor = weights_of(query.grid.axes[k], anchor, far)
  at_far = weights_of(query.grid.axes[k], far, anchor)
  at = block_of(query, layers, k + 1) * (4 * size)
  i = at + net_at(query, layers, k)
  prove net_at(query, layers, rank) == i + layers[k] * size
  prove is_placed(before[..whole], after[..whole], at, size, at_anchor, at_far)
  prove identical(before[i], query.control(k, layers.with_item_at(k, 0)))
  prove identical(before[i + size], query.control(k, layers.with_item_at(k, 1)))
  prove identical(after[i], before[i]) and identical(after[i + size], before[i + size])
  cases layers[k] == 0, layers[k] == 1, layers[k] == 2
}

proof fn placing_controls(before: [F64], after: [F64], query: Query, k: Int) {
  spec whole = net_size(query, query.rank())
  spec size = net_size(query, k)

  require 0 <= k < query.rank(), has_controls(before, query, k)
  require after.size == before.size, before.size <= 1 << 48
  require if query.width(k) == 4 {
    are_placed(before[..whole], after[..whole], size, query.grid.axes[k], query.positions[k])
  } else {
    identical(after, before)
  }

  claim has_controls(after, query, k + 1)

  prove every layers: [Int] {
    at = net_at(query, layers, query.rank())
    if query.has(layers) {
      0 <= at < after.size and identical(after[at], query.control(k + 1, layers))
    }
  } by {
    if query.has(layers) and query.width(k) == 4 { placing_one(before, after, query, k, layers) }
  }
}
