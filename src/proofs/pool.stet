part of pool

spec fn fresh_count(workers: Map<WorkerId, Worker>) -> Int {
  workers.entry_list().count(entry => entry.value.session.is_fresh())
}

spec fn held_count(workers: Map<WorkerId, Worker>) -> Int {
  workers.entry_list().sum(entry => entry.value.held_count())
}

spec fn Pool.has_work_for(self, worker: Worker) -> Bool {
  (worker.session.is_fresh() and @ledger.trial_count() > 0)
    or @ledger.has_waiting(:any_worker)
    or @ledger.unsent_count > 0
    or (@next_entry is :ready(_) and @ledger.has_room())
}

// The oldest entry can only be waiting for a fresh worker, and one of the idle ones would be that.
proof fn stuck_only_if_abandoned(pool: Pool) {
  require pool.is_stuck() and not pool.is_finished() and not pool.ledger.can_release()
  require every _, worker in pool.workers { not pool.has_work_for(worker) }
  claim pool.abandoned > 0 or not pool.has_ever_started
}

// Each place accounts for at most a batch: the one that its worker holds, or else a waiting trial.
proof fn leaves_room_for_a_batch(pool: Pool) {
  require pool.ledger.waiting_count <= pool.ledger.trial_count()
  claim pool.ledger.held_count() + pool.ledger.waiting_count
    <= pool.settings.workers * pool.settings.batch_size

  prove held_count(pool.workers) + fresh_count(pool.workers)
    <= pool.workers.size * pool.settings.batch_size
}
