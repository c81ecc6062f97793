// The lemmas that the queue's proofs use.
part of batching

proof fn filter_keeps_ids_distinct(tubes: [Tube], keep: fn(Tube) -> Bool) {
  require tubes.all_distinct(tube => tube.id)
  claim tubes.filter(keep).all_distinct(tube => tube.id)
}
