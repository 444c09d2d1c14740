// How the tubes that are waiting become batches.
import server/saved_state { Tx }
import ./batch { Batch, Tube }
import ./state { State }
import ./terms {
  can_pool_waiting, has_enough_to_pool, has_one_place_each, has_same_tubes, is_in_lab,
  only_adds_batches,
}

// Makes as many full pools as it can, oldest samples first.
pub fn fill_pools(edit state: State, edit tx: Tx) {
  claim if succeeds and has_one_place_each(old state) { has_one_place_each(state) }
  claim if succeeds and has_enough_to_pool(old state) { can_pool_waiting(state) }
  claim if succeeds { has_same_tubes(old state, state) }
  claim if succeeds { only_adds_batches(old state, state) }

  size = state.require_settings().pool_size()
  while state.waiting.size() >= size { pool_oldest(edit state, edit tx, size) }
}

// Pools all that's waiting, though it doesn't fill a pool, and returns how many tubes that was.
pub fn pool_the_rest(edit state: State, edit tx: Tx) -> Size {
  claim if succeeds and has_one_place_each(old state) { has_one_place_each(state) }
  claim if succeeds {
    state.waiting.size() == 0 and has_same_tubes(old state, state)
  }

  count = state.waiting.size()
  if count > 0 { pool_oldest(edit state, edit tx, count) }
  count
}

fn pool_oldest(edit state: State, edit tx: Tx, count: Size) {
  claim if succeeds and has_one_place_each(old state) { has_one_place_each(state) }
  claim if succeeds and has_enough_to_pool(old state) { has_enough_to_pool(state) }
  claim if succeeds {
    state.waiting.size() == max((old state).waiting.size() - count, 0)
  }

  claim if succeeds { has_same_tubes(old state, state) }
  claim if succeeds { only_adds_batches(old state, state) }

  oldest = state.waiting.all().limit(count).to_list()
  for done, (id, _) in oldest {
    invariant every other: Text {
      state.waiting.row(other)
        == if (any i in 0..done { oldest[i].0 == other }) {
          none
        } else {
          (old state).waiting.row(other)
        }
    }

    invariant state.waiting.size() == (old state).waiting.size() - done

    state.waiting.remove(id)
  }

  batch = Batch(state.require_settings().assay, oldest.map(((_, tube)) => tube))
  spec pooled = batch.tubes
  prove every (_, tube) in oldest { pooled.has(tube) }
  prove every tube in pooled {
    any (id, _) in oldest { (old state).waiting.row(id) == tube }
  }

  batch_id = tx.new_id()
  state.batches.insert(batch_id, batch)
  prove state.batches.row(batch_id)?.tubes == pooled
  prove every tube: Tube {
    if is_in_lab(state, tube) { is_in_lab(old state, tube) }
  }

  prove every tube: Tube {
    if is_in_lab(old state, tube) { is_in_lab(state, tube) }
  }
}
