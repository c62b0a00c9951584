// Lemmas that tie the folding of the net to surface.stet's formula.

part of cell

// Returns what folding an axis leaves at position i of its layer 0.
spec fn fold_at(net: [F64], span: Span, i: Int) -> F64 {
  (size, t) = (span.layer_size, span.fraction)
  (start, end) = (net.get(i) else 0.0, net.get(size + i) else 0.0)
  if t == 0.0 { return start }
  if span.shape != :curved { return curve.line_at(start, end, t) }

  (near_start, near_end) = (net.get(2 * size + i) else 0.0, net.get(3 * size + i) else 0.0)
  Cubic { start, near_start, near_end, end }.at(t)
}

spec fn after_fold(net: [F64], span: Span) -> [F64] {
  claim result.size == net.size and every i in 0..net.size {
    identical(result[i], if i < span.layer_size { fold_at(net, span, i) } else { net[i] })
  }

  range_list(0, net.size)
    .map(i => if i < span.layer_size { fold_at(net, span, i) } else { net.get(i) else 0.0 })
}

spec fn after_folds(net: [F64], spans: [Span]) -> [F64] {
  decreases spans.size
  claim result.size == net.size

  last = spans.last() else return net
  after_folds(after_fold(net, last), spans[..spans.size - 1])
}

// Says that the axes from k on are folded, and that the net has the values at `rest`'s layers on
// them.
spec fn is_folded(net: [F64], query: Query, k: Int, rest: [Int]) -> Bool {
  0 <= k <= query.rank() and query.has(rest) and every layers: [Int] {
    at = net_at(query, layers, k)
    if query.has(layers) and agree_from(k, layers, rest) {
      0 <= at < net.size and identical(net[at], query.folded(k, layers))
    }
  }
}

spec fn agree_from(k: Int, a: [Int], b: [Int]) -> Bool {
  k >= 0 and a.size == b.size and every j in k..a.size { a[j] == b[j] }
}

proof fn folding_one(net: [F64], span: Span, query: Query, k: Int, rest: [Int], layers: [Int]) {
  spec at = net_at(query, layers, k)

  require is_span_of(span, query, k), is_folded(net, query, k + 1, rest), rest[k] == 0
  require query.has(layers), agree_from(k, layers, rest), layers.size <= 1 << 48

  claim 0 <= at < min(net.size, span.layer_size)
  claim identical(fold_at(net, span, at), query.folded(k, layers))

  is_in_net(query, layers, k)
  if span.fraction != 0.0 {
    reading_a_layer(net, query, k, rest, layers, 0)
    reading_a_layer(net, query, k, rest, layers, 1)
    if span.shape == :curved {
      reading_a_layer(net, query, k, rest, layers, 2)
      reading_a_layer(net, query, k, rest, layers, 3)
    }
  }
}

proof fn reading_a_layer(net: [F64], query: Query, k: Int, rest: [Int], layers: [Int], layer: Int) {
  spec at = layer * net_size(query, k) + net_at(query, layers, k)

  require 0 <= k < query.rank(), 0 <= layer < query.width(k), is_folded(net, query, k + 1, rest)
  require query.has(layers), agree_from(k + 1, layers, rest), layers.size <= 1 << 48

  claim 0 <= at < net.size
    and identical(net[at], query.folded(k + 1, layers.with_item_at(k, layer)))

  changed = layers.with_item_at(k, layer)
  prove net_at(query, changed, k + 1) == at
}

proof fn folding_an_axis(
  before: [F64],
  after: [F64],
  span: Span,
  query: Query,
  k: Int,
  rest: [Int],
) {
  require is_span_of(span, query, k), is_folded(before, query, k + 1, rest), rest[k] == 0
  require after.size == before.size
  require every i in 0..min(span.layer_size, after.size) {
    identical(after[i], fold_at(before, span, i))
  }

  claim is_folded(after, query, k, rest)

  prove every layers: [Int] {
    at = net_at(query, layers, k)
    if query.has(layers) and agree_from(k, layers, rest) {
      0 <= at < after.size and identical(after[at], query.folded(k, layers))
    }
  } by {
    if query.has(layers) and agree_from(k, layers, rest) {
      folding_one(before, span, query, k, rest, layers)
    }
  }
}

// The spans are those of the axes that start at `from`.
proof fn folding_axes(net: [F64], spans: [Span], query: Query, from: Int, rest: [Int]) {
  spec to = from + spans.size

  require from >= 0, is_folded(net, query, to, rest)
  require every j in 0..spans.size { is_span_of(spans[j], query, from + j) }
  require every k in from..to { rest[k] == 0 }
  decreases spans.size

  claim is_folded(after_folds(net, spans), query, from, rest)

  if spans.last() is some(last) {
    folding_an_axis(net, after_fold(net, last), last, query, to - 1, rest)
    folding_axes(after_fold(net, last), spans[..spans.size - 1], query, from, rest)
  }
}

// Folding only writes to its axes' first layers.
proof fn folds_leave_the_rest(net: [F64], spans: [Span], size: Int) {
  require size >= 0, every span in spans { span.layer_size <= size }
  decreases spans.size
  claim every i in size..net.size { identical(after_folds(net, spans)[i], net[i]) }

  if spans.last() is some(last) {
    folds_leave_the_rest(after_fold(net, last), spans[..spans.size - 1], size)
  }
}

proof fn net_grows(query: Query, j: Int, k: Int) {
  require 0 <= j <= k <= query.rank()
  decreases k
  claim net_size(query, j) <= net_size(query, k)

  if j < k { net_grows(query, j, k - 1) }
}

// Once the axes after k are folded, each of its layers is a net of its own, for the axes before it.
proof fn folding_a_layer(net: [F64], spans: [Span], query: Query, k: Size, layer: Int) {
  spec size = net_size(query, k)
  spec own = net[layer * size..]

  require k < query.rank(), spans.size == k, every j in 0..k { is_span_of(spans[j], query, j) }
  require is_folded(net, query, k + 1, query.anchors()), query.positions[k].fraction == 0.0
  require 0 <= layer < query.width(k), layer * size < net.size

  claim identical(after_folds(own, spans)[0], query.layer_value(k, layer))
  claim every i in size..own.size { identical(after_folds(own, spans)[i], own[i]) }

  rest = query.anchors().with_item_at(k, layer)
  prove every layers: [Int] {
    at = net_at(query, layers, k)
    if query.has(layers) and agree_from(k, layers, rest) {
      0 <= at < own.size and identical(own[at], query.folded(k, layers))
    }
  }

  folding_axes(own, spans, query, 0, rest)
  prove every j in 0..k { spans[j].layer_size <= size } by { net_grows(query, j, k) }
  folds_leave_the_rest(own, spans, size)
}
