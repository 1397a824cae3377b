// The invariants and lemmas behind recalls.stet's claims.
part of recalls

spec fn Collector.is_sound(self, log: Logbook) -> Bool {
  every slot in @slots.items {
    if slot is some(recall) { recall.is_justified(log, @scope) }
  }
}
