// Inductions over a query's axes.

part of surface

proof fn nothing_is_folded(query: Query, k: Int) {
  require 0 <= k <= query.rank(), every position in query.positions { position.fraction == 0.0 }
  decreases query.rank() - k
  claim identical(query.folded(k, query.anchors()), query.control(query.rank(), query.anchors()))

  if k < query.rank() { nothing_is_folded(query, k + 1) }
}

proof fn anchors_are_kept(query: Query, done: Int) {
  require 0 <= done <= query.rank()
  decreases done
  claim identical(query.control(done, query.anchors()), query.control(0, query.anchors()))

  if done > 0 { anchors_are_kept(query, done - 1) }
}
