// These tests break each rule in `State.rules` on purpose. The routes never do, so nothing else
// would notice if a rule were weakened or removed.
import ./lab
import ./bench { after, assay, batch_of, stamp }

const settings = Settings { expected_rate: 0.01, assay }

// Returns the first rule that this person would break by this edit.
fn rule_broken(before: State, user_id: Str, role: Role, make_edit: fn(edit State)) -> Text? {
  var edited = copy before, tx = saved_state.fake_tx(user_id, Moment.epoch(), role.rank)
  make_edit(edit edited)
  saved_state.run_rules(before, edited, edit tx)
  "{try tx.broken_rule}"
}

fn is_allowed(before: State, user_id: Str, role: Role, make_edit: fn(edit State)) -> Bool {
  rule_broken(before, user_id, role, make_edit) is none
}

fn broken_by_ann(before: State, make_edit: fn(edit State)) -> Text? {
  rule_broken(before, "ann", :rancher, make_edit)
}

fn tube(label: Str, volume_ul: lab.Microliters = 500) -> Tube { Tube { label, volume_ul } }

fn put_animal(edit state: State, tag: Tag, sample: Tube, earlier_samples: List<Tube> = []) {
  state.animals.put(("ann", tag), Private("ann", Animal { tag, sample, earlier_samples }))
}

// Its sample is labeled with its tag, and is waiting.
fn add_animal(edit state: State, key_owner: Str, owner: Str, tag: Tag) {
  state.animals.put((key_owner, tag), Private(owner, Animal { tag, sample: tube(tag) }))
  state.waiting.put(tag, tube(tag))
}

// Ann's animals "0" and "1" are waiting.
fn two_waiting() -> State {
  var state = State { settings }
  for tag in ["0", "1"] { add_animal(edit state, "ann", "ann", tag) }
  state
}

fn pool_both(edit state: State, batch: Batch) {
  for id in ["0", "1"] { state.waiting.remove(id) }
  state.batches.put("1", batch)
}

fn send_again(edit state: State, earlier_samples: List<Tube>) {
  put_animal(edit state, "0", tube("new"), earlier_samples)
  state.batches.put("2", Batch(assay, [tube("new")]))
}

test "only the veterinarian changes the settings" {
  role = each(Role.all)
  allowed = is_allowed(State {}, "ann", role, state => state.settings = settings)
  expect allowed == (role == :veterinarian)
}

// ## Animals

const samples_rule = "an animal keeps its tag and samples, and only gets one that it needs"

test "only its rancher saves an animal, and nobody removes one" {
  (before, rule) = (two_waiting(), "only its rancher saves an animal, and nobody removes one")
  expect is_allowed(before, "ann", :rancher, state => add_animal(edit state, "ann", "ann", "b"))
  expect rule_broken(before, "ann", :visitor, state => add_animal(edit state, "ann", "ann", "b"))
    == rule
  expect rule_broken(before, "bo", :rancher, state => add_animal(edit state, "ann", "ann", "b"))
    == rule
  expect rule_broken(before, "bo", :rancher, state => add_animal(edit state, "bo", "ann", "b"))
    == rule
  expect broken_by_ann(before, state => state.animals.remove(("ann", "0"))) == rule
}

test "an animal only gets another sample if it's flagged, inconclusive or rejected" {
  (outcomes, needs_one) =
    each(("", false), ("-", false), ("++-", false), ("+--", true), ("+?+?", true), ("0", true))
  var before = two_waiting()
  expect broken_by_ann(before, state => send_again(edit state, [tube("0")])) == samples_rule

  pool_both(edit before, after([500, 500], outcomes))
  broken = broken_by_ann(before, state => send_again(edit state, [tube("0")]))
  expect if needs_one { broken is none } else { broken == samples_rule }
}

test "an animal keeps its tag and its samples" {
  var before = two_waiting()
  pool_both(edit before, after([500, 500], "+--"))
  for earlier in [List<Tube>(), [tube("1")], [tube("0", 900)]] {
    expect broken_by_ann(before, state => send_again(edit state, earlier)) == samples_rule
  }

  send_again(edit before, [tube("0")])
  expect broken_by_ann(before, state => put_animal(edit state, "0", tube("new"))) == samples_rule
  expect broken_by_ann(before, state => put_animal(edit state, "1", tube("1", 900))) == samples_rule
  expect broken_by_ann(before, state => put_animal(edit state, "b", tube("b"), [tube("c")]))
    == samples_rule
  expect broken_by_ann(before, state => {
    state.animals.put(("ann", "1"), Private("ann", Animal { tag: "0", sample: tube("1") }))
  }) == samples_rule
}

test "a new tag can be looked up" {
  expect broken_by_ann(two_waiting(), state => add_animal(edit state, "ann", "ann", ".."))
    == "a new tag can be looked up"
}

test "a new animal's tag isn't similar to another in its herd" {
  var before = State { settings }
  add_animal(edit before, "ann", "ann", "kır")
  expect broken_by_ann(before, state => add_animal(edit state, "ann", "ann", "kir"))
    == "a new animal's tag isn't similar to another in its herd"
  expect is_allowed(before, "bo", :rancher, state => add_animal(edit state, "bo", "bo", "kir"))
}

test "a rancher has at most 100,000 animals" {
  set_time_limit(120s)
  var before = State { settings }
  for i in 1..100_000 { put_animal(edit before, "{i}", tube("{i}")) }
  expect is_allowed(before, "ann", :rancher, state => add_animal(edit state, "ann", "ann", "a"))
  add_animal(edit before, "ann", "ann", "a")
  expect not is_allowed(before, "ann", :rancher, state => add_animal(edit state, "ann", "ann", "b"))
}

// ## Tubes

const new_sample_rule = "a new sample is expected, or without check-in is waiting or in a batch"
const expected_rule = "a tube stays expected until it's checked in or rejected"
const one_place_rule = "a tube is in just one place"

const rejecting_rule =
  "a tube is only put with the rejected ones before it's pooled, by someone who may"

fn expect_tube(edit state: State, label: Str, volume_ul: Microliters = 500) {
  state.expected.put(label, Expected {
    volume_ul,
    must_be_alone: false,
    registered_at: Moment.epoch(),
    order: label,
  })
}

fn add_expected(edit state: State, tag: Tag, volume_ul: Microliters = 500) {
  put_animal(edit state, tag, tube(tag))
  expect_tube(edit state, tag, volume_ul)
}

// Ann's animal "0" is expected.
fn one_expected() -> State {
  var state = State { settings: Settings { ..settings, check_in: true } }
  add_expected(edit state, "0")
  state
}

fn check_in(edit state: State, arrived: Tube) {
  state.expected.remove(arrived.label)
  state.waiting.put(arrived.label, arrived)
}

fn reject(edit state: State, label: Str, reason: Reason, volume_ul: Microliters = 500) {
  state.waiting.remove(label)
  state.rejected.put(label, Rejected { volume_ul, measured_ul: none, reason })
}

test "a new sample is expected just when the lab checks tubes in" {
  before = one_expected()
  expect broken_by_ann(before, state => add_expected(edit state, "b")) is none
  expect broken_by_ann(before, state => add_expected(edit state, "b", 900)) == new_sample_rule
  expect broken_by_ann(before, state => add_animal(edit state, "ann", "ann", "b"))
    == new_sample_rule
  expect broken_by_ann(two_waiting(), state => add_expected(edit state, "b")) == new_sample_rule
}

test "an expected tube was registered, isn't dropped or edited, and is nowhere else" {
  before = one_expected()
  expect broken_by_ann(before, state => expect_tube(edit state, "b"))
    == "a tube has the label and the volume that were registered"
  expect broken_by_ann(before, state => state.expected.remove("0")) == expected_rule
  expect broken_by_ann(before, state => expect_tube(edit state, "0", 900)) == expected_rule
  expect broken_by_ann(before, state => state.waiting.put("0", tube("0"))) == one_place_rule
  expect broken_by_ann(before, state => state.batches.put("1", batch_of([500]))) == one_place_rule
  expect broken_by_ann(two_waiting(), state => expect_tube(edit state, "0")) == one_place_rule
}

test "only staff check a tube in, and it keeps its registered volume" {
  (before, role) = (one_expected(), each(Role.all))
  measured = Tube { ..tube("0"), measured_ul: 480 }
  broken = rule_broken(before, "ann", role, state => check_in(edit state, measured))
  is_staff = role is :technician | :veterinarian
  expect if is_staff { broken is none } else { broken == "only staff check a tube in" }
  expect rule_broken(before, "ann", role, state => check_in(edit state, tube("0", 480)))
    == expected_rule
}

test "a tube is rejected as too little only if it couldn't be tested alone" {
  measured_ul = each<Measured>(49, 50)
  broken = rule_broken(one_expected(), "tess", :technician, state => {
    state.expected.remove("0")
    state.rejected.put("0", Rejected { volume_ul: 500, measured_ul, reason: :too_little })
  })

  expect if measured_ul == 49 { broken is none } else { broken == rejecting_rule }
}

test "only its rancher cancels an expected tube" {
  (user_id, role) = (each("ann", "bo"), each(Role.all))
  allowed = is_allowed(one_expected(), user_id, role, state => {
    state.expected.remove("0")
    reject(edit state, "0", :cancelled)
  })

  expect allowed == (user_id == "ann" and role == :rancher)
}

test "a new sample waits for a pool, or is in a batch" {
  (before, rule) = (two_waiting(), new_sample_rule)
  expect broken_by_ann(before, state => put_animal(edit state, "b", tube("b"))) == rule

  (volume_ul, is_alone) = (each<lab.Microliters>(500, 900), each(false, true))
  broken = broken_by_ann(before, state => {
    put_animal(edit state, "b", tube("b"))
    if is_alone {
      state.batches.put("1", Batch(assay, [tube("b", volume_ul)]))
    } else {
      state.waiting.put("b", tube("b", volume_ul))
    }
  })

  expect if volume_ul == 500 { broken is none } else { broken == rule }
}

test "a tube only stops waiting when it's in a batch or rejected" {
  (before, rule) = (two_waiting(), "a tube only stops waiting when it's in a batch or rejected")
  expect is_allowed(before, "tess", :technician, state => pool_both(edit state, batch_of([
    500, 500,
  ])))
  expect broken_by_ann(before, state => state.waiting.remove("0")) == rule
  expect broken_by_ann(before, state => state.waiting.put("0", tube("0", 900))) == rule
  expect broken_by_ann(before, state => pool_both(edit state, batch_of([500]))) == rule
  expect broken_by_ann(before, state => pool_both(edit state, batch_of([500, 900]))) == rule
  expect broken_by_ann(before, state => reject(edit state, "0", :lost, volume_ul: 900)) == rule
}

test "only staff reject a waiting tube, as lost or damaged, and a pooled one stays in its batch" {
  (role, reason) = (each(Role.all), each(Reason.all))
  var before = two_waiting()
  broken = rule_broken(before, "ann", role, state => reject(edit state, "0", reason))
  is_right = role is :technician | :veterinarian and reason is :lost | :damaged
  expect if is_right { broken is none } else { broken == rejecting_rule }

  pool_both(edit before, batch_of([500, 500]))
  expect rule_broken(before, "ann", role, state => reject(edit state, "0", reason))
    == rejecting_rule
}

test "a rejection is final, and its tube is nowhere else" {
  var before = two_waiting()
  expect rule_broken(before, "tess", :technician, state => {
    reject(edit state, "0", :lost)
    pool_both(edit state, batch_of([500, 500]))
  }) == one_place_rule

  reject(edit before, "0", :lost)
  expect broken_by_ann(before, state => state.rejected.remove("0")) == "a rejection is final"
  expect broken_by_ann(before, state => reject(edit state, "0", :damaged)) == "a rejection is final"
  expect broken_by_ann(before, state => state.waiting.put("0", tube("0"))) == one_place_rule
  expect broken_by_ann(before, state => pool_both(edit state, batch_of([500, 500])))
    == one_place_rule
  expect broken_by_ann(before, state => send_again(edit state, [tube("0")])) is none
}

test "a tube has the label and the volume that were registered" {
  (before, rule) = (two_waiting(), "a tube has the label and the volume that were registered")
  expect broken_by_ann(before, state => state.waiting.put("b", tube("b"))) == rule
  expect broken_by_ann(before, state => pool_both(edit state, batch_of([500, 500, 500]))) == rule
  expect broken_by_ann(before, state => state.batches.put("1", batch_of([900]))) == rule
}

test "a tube in a batch isn't waiting too" {
  var before = two_waiting()
  expect broken_by_ann(before, state => state.batches.put("1", batch_of([500]))) == one_place_rule
  pool_both(edit before, batch_of([500, 500]))
  expect broken_by_ann(before, state => state.waiting.put("0", tube("0"))) == one_place_rule
}

test "the waiting tubes would fit in one pool" {
  (before, rule) = (two_waiting(), "the waiting tubes would fit in one pool")
  (dilution_limit, individual_draw_ul) = (each<lab.PoolSize>(1, 2), each<lab.Microliters>(490, 491))
  broken = rule_broken(before, "vet", :veterinarian, state => {
    state.settings = Settings {
      ..settings,
      assay: lab.Assay { ..assay, dilution_limit, individual_draw_ul },
    }
  })

  expect if dilution_limit == 2 and individual_draw_ul == 490 {
    broken is none
  } else {
    broken == rule
  }

  expect rule_broken(before, "vet", :veterinarian, state => state.settings = none) == rule
}

test "no label is given to two animals, waits twice, or is in two batches" {
  var state = two_waiting()
  expect state.waiting.has_conflict("b", tube("0"))
  pool_both(edit state, after([500, 500], "+--"))
  expect state.batches.has_conflict("2", batch_of([500]))
  send_again(edit state, [tube("0")])
  twin = Animal { tag: "b", sample: tube(each("0", "new")) }
  expect state.animals.has_conflict(("bo", "b"), Private("bo", twin))
}

// ## Jobs

fn may_replace(earlier: Batch, later: Batch, user_id: Str, role: Role = :technician) -> Bool {
  var before = State { settings }
  before.batches.put("1", earlier)
  is_allowed(before, user_id, role, state => state.batches.put("1", later))
}

const limit_of_two = lab.Assay { ..assay, dilution_limit: 2 }

test "a new batch follows the lab's assay" {
  dilution_limit = each(2, 128)
  var before = two_waiting()
  before.settings = Settings { ..settings, assay: lab.Assay { ..assay, dilution_limit } }
  broken = broken_by_ann(before, state => pool_both(edit state, batch_of([500, 500])))
  expect if dilution_limit == 128 {
    broken is none
  } else {
    broken == "a batch follows the lab's assay"
  }
}

test "a batch keeps the assay that its tubes were drawn by" {
  earlier = Batch(lab.Assay { ..assay, individual_draw_ul: 400 }, batch_of([500]).tubes)
  expect not may_replace(earlier, batch_of([500]), "tess")
}

// The veterinarian sets the lab's limit, and the batch's is lowered to `batch_limit`.
fn broken_by_limits(lab_limit: lab.PoolSize, batch_limit: lab.PoolSize) -> Text? {
  var before = State { settings }, batch = batch_of([500, 500, 500])
  before.batches.put("1", batch)
  batch.lower_limit(batch_limit)
  rule_broken(before, "vet", :veterinarian, state => {
    state.settings = Settings {
      ..settings,
      assay: lab.Assay { ..assay, dilution_limit: lab_limit },
    }

    state.batches.put("1", batch)
  })
}

test "a batch's limit only falls, and only to the lab's" {
  expect broken_by_limits(2, 2) is none
  expect broken_by_limits(2, 1) == "a batch follows the lab's assay"
  expect not may_replace(
    Batch(limit_of_two, batch_of([500]).tubes),
    batch_of([500]),
    "vet",
    :veterinarian,
  )
}

test "a pool that's too large is withdrawn by its holder, and is never taken as negative" {
  var held = batch_of([500, 500, 500])
  held.hand_out(0, stamp("tess"))
  held.lower_limit(2)
  var released = copy held, trusted = after([500, 500, 500], "-")
  released.release(0, "tess")
  trusted.lower_limit(2)

  expect may_replace(held, released, "tess") and not may_replace(held, released, "tom")
  expect not may_replace(held, released, "vet", :veterinarian)
  expect not may_replace(held, trusted, "tess")
}

test "a job is claimed, then reported by its holder, and then kept" {
  (open, reported) = (batch_of([500, 500]), after([500, 500], "+"))
  var claimed = copy open
  claimed.hand_out(0, stamp("tess"))

  expect may_replace(open, claimed, "tess") and may_replace(claimed, reported, "tess")
  expect not may_replace(open, claimed, "tom") and not may_replace(open, claimed, "tess", :rancher)
  expect not may_replace(claimed, reported, "tom") and not may_replace(open, reported, "tess")
  expect may_replace(claimed, open, "tess") and not may_replace(claimed, open, "tom")
  expect may_replace(claimed, after([500, 500], "?"), "vet", :veterinarian)
  expect not may_replace(claimed, reported, "vet", :veterinarian)
  expect not may_replace(reported, open, "tess")
  expect not may_replace(after([500], "+"), after([500], "-"), "tess")
  expect not may_replace(open, batch_of([600, 500]), "tess")

  var state = two_waiting()
  expect not is_allowed(state, "tess", :technician, edited => pool_both(edit edited, reported))
  pool_both(edit state, reported)
  expect not is_allowed(state, "vet", :veterinarian, edited => edited.batches.remove("1"))
}

const pooled_rule = "only staff reject a pooled tube, while its job is open, and that's final"

test "only staff reject a pooled tube, while its job is open, and that's final" {
  (open, rejected) = (batch_of([500, 500]), after([500, 500], "0"))
  for role in Role.all {
    expect may_replace(open, rejected, "ann", role) == (role is :technician | :veterinarian)
  }

  var claimed = copy open, damaged = copy open
  claimed.hand_out(0, stamp("tess"))
  damaged.reject(0, :damaged)
  for (earlier, later) in [(claimed, rejected), (rejected, damaged), (rejected, open)] {
    var before = State { settings }
    before.batches.put("1", earlier)
    expect rule_broken(before, "tess", :technician, state => state.batches.put("1", later))
      == pooled_rule
  }

  expect rule_broken(two_waiting(), "tess", :technician, state => pool_both(edit state, rejected))
    == pooled_rule
}
