// These tests break each rule in `State.rules` on purpose. The routes never do, so nothing else
// would notice if a rule were weakened or removed.
import ./lab
import ./bench { after, assay, batch_of, stamp }

const settings = Settings { expected_rate: 0.01, assay }

// Returns whether the rules let this person make this edit.
fn is_allowed(before: State, user_id: Str, role: Role, make_edit: fn(edit State)) -> Bool {
  var edited = copy before, tx = saved_state.fake_tx(user_id, Moment.epoch(), role.rank)
  make_edit(edit edited)
  saved_state.run_rules(before, edited, edit tx)
  tx.broken_rule is none
}

test "only the veterinarian changes the settings" {
  role = each(Role.all)
  allowed = is_allowed(State {}, "ann", role, state => state.settings = settings)
  expect allowed == (role == :veterinarian)
}

fn add_animal(edit state: State, key_owner: Str, owner: Str, tag: Tag) {
  animal = Animal { tag, sample: Tube { label: tag, volume_ul: 500 } }
  state.animals.put((key_owner, tag), Private(owner, animal))
}

test "only its rancher saves an animal, and nobody removes one" {
  var before = State {}
  add_animal(edit before, "ann", "ann", "a")
  expect is_allowed(before, "ann", :rancher, state => add_animal(edit state, "ann", "ann", "b"))
  expect not is_allowed(before, "ann", :visitor, state => add_animal(edit state, "ann", "ann", "b"))
  expect not is_allowed(before, "bo", :rancher, state => add_animal(edit state, "ann", "ann", "b"))
  expect not is_allowed(before, "bo", :rancher, state => add_animal(edit state, "bo", "ann", "b"))
  expect not is_allowed(before, "ann", :rancher, state => state.animals.remove(("ann", "a")))
}

test "a new batch follows the lab's assay" {
  dilution_limit = each(2, 128)
  before = State { settings: Settings { ..settings, assay: lab.Assay { ..assay, dilution_limit } } }
  allowed = is_allowed(before, "ann", :rancher, state => state.batches.put("1", batch_of([500])))
  expect allowed == (dilution_limit == 128)
}

test "a batch keeps the assay that its tubes were drawn by" {
  earlier = Batch(lab.Assay { ..assay, individual_draw_ul: 400 }, batch_of([500]).tubes)
  expect not may_replace(earlier, batch_of([500]), "tess")
}

fn may_replace(earlier: Batch, later: Batch, user_id: Str, role: Role = :technician) -> Bool {
  var before = State { settings }
  before.batches.put("1", earlier)
  is_allowed(before, user_id, role, state => state.batches.put("1", later))
}

test "a job is claimed, then reported by its holder, and then kept" {
  (open, reported) = (batch_of([500, 500]), after([500, 500], "+"))
  var claimed = copy open
  claimed.hand_out(0, stamp("tess"))

  expect may_replace(open, claimed, "tess") and may_replace(claimed, reported, "tess")
  expect not may_replace(open, claimed, "tom") and not may_replace(open, claimed, "tess", :rancher)
  expect not may_replace(claimed, reported, "tom") and not may_replace(open, reported, "tess")
  expect may_replace(claimed, open, "tess") and not may_replace(claimed, open, "tom")
  expect may_replace(claimed, after([500, 500], "?"), "vet", :veterinarian)
  expect not may_replace(claimed, reported, "vet", :veterinarian)
  expect not may_replace(reported, open, "tess")
  expect not may_replace(after([500], "+"), after([500], "-"), "tess")
  expect not may_replace(open, batch_of([600, 500]), "tess")

  var state = State { settings }
  expect not is_allowed(state, "tess", :technician, edited => edited.batches.put("1", reported))
  state.batches.put("1", reported)
  expect not is_allowed(state, "vet", :veterinarian, edited => edited.batches.remove("1"))
}

test "a rancher has at most 100,000 animals" {
  set_time_limit(120s)
  var before = State {}
  for i in 1..100_000 { add_animal(edit before, "ann", "ann", "{i}") }
  expect is_allowed(before, "ann", :rancher, state => add_animal(edit state, "ann", "ann", "a"))
  add_animal(edit before, "ann", "ann", "a")
  expect not is_allowed(before, "ann", :rancher, state => add_animal(edit state, "ann", "ann", "b"))
}
