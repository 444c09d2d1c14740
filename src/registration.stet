// The route by which ranchers register samples.
import error
import json { Json }
import server/http { Created, Reply, Request, Response, SignedIn }
import server/private_rows { Private }
import server/saved_state { Tx }
import server/verbs { Verbs }
import ./access { Rancher, Role }
import ./batch { Tube }
import ./herd { Animals }
import ./intake
import ./lab { Microliters }
import ./labels
import ./pooling
import ./results { status_of }
import ./spelling
import ./state { Animal, State, Tag, database }
import ./terms {
  animal_at, gave_no_answer, is_kept_alone, is_registered, is_suspect, isolates_suspects,
  keeps_animals, lab_matches_herds, only_registers_for, spoils_no_sample,
}

pub fn add_routes(edit router: http.Router<Text>) {
  router.with(http.Options { max_body: 1 << 20 }, large => {
    large.with_errors(name_similar_tag, group => group.write("POST /samples", add_samples))
  })
}

pub data NewSample is Json { tag: Tag, volume_ul: Microliters }
type NewSampleList = List<NewSample> where 1 <= it.size <= 1_000
data NewSamples is Json { samples: NewSampleList }

// If one sample is refused, none is registered.
fn add_samples(caller: SignedIn<Text>, request: Request, new: NewSamples) -> Response {
  database.write(request, caller, (state, tx) => {
    animals = add_all(edit state, edit tx, new.samples)
    pooling.fill_pools(edit state, edit tx)
    Created(Animals { animals: animals.map(animal => herd.view(state, animal)) }).respond()
  })
}

pub fn add_all(edit state: State, edit tx: Tx, samples: [NewSample]) -> List<Animal> {
  claim if succeeds { only_registers_for(tx.user_id, old state, state) }
  claim if succeeds {
    tx.role == Role.rancher.rank and isolates_suspects(old state, state)
  }

  claim if succeeds {
    result.size == samples.size and every i, animal in result { is_as_sent(animal, samples[i]) }
  }

  rancher = access.rancher_of_change(tx)
  check_no_repeats(rancher, samples)
  var animals = List<Animal>()
  for index, sample in samples {
    invariant if lab_matches_herds(old state) {
      lab_matches_herds(state) and keeps_animals(old state, state)
    }

    invariant spoils_no_sample(old state, state)

    // Each entry goes by the state that the last one left, where every suspect is still one.
    invariant isolates_suspects(old state, state)
    invariant every label: Text {
      if is_suspect(old state, label) { is_suspect(state, label) }
    }

    animals.push(add_sample(edit state, edit tx, rancher, sample) catch e {
      fail at_entry(e, index)
    })
  }

  animals
}

fn add_sample(edit state: State, edit tx: Tx, rancher: Rancher, new: NewSample) -> Animal {
  claim if succeeds { only_registers_for(rancher.id(), old state, state) }
  claim if succeeds {
    state.animals.differs_only_at((old state).animals, herd.key_for(rancher, new.tag))
  }

  claim if succeeds {
    is_as_sent(result, new) and animal_at(state, herd.key_for(rancher, new.tag)) == result
  }

  // No pool gets the chance to clear an animal that's under suspicion.
  claim if succeeds {
    every tube in result.earlier_samples {
      if is_suspect(old state, tube.label) { is_kept_alone(state, result.sample.label) }
    }
  }

  known = herd.find(state, rancher, new.tag)
  check_entry(state, rancher, new, known)

  animal = with_sample(known, new, labels.make(state))
  intake.register(edit state, edit tx, animal.sample, must_be_alone(state, animal))
  state.animals.put(herd.key_for(rancher, new.tag), Private(rancher.id(), animal))

  // The new sample is the only one that's added, both to the lab and to the herd.
  prove animal_at(state, herd.key_for(rancher, new.tag)) == animal

  prove if lab_matches_herds(old state) {
    every tube: Tube {
      is_registered(state, tube) == (tube == animal.sample or is_registered(old state, tube))
    }
  }

  animal
}

// The tag is respelled as it was sent.
fn with_sample(known: Animal?, new: NewSample, take label: Text) -> Animal {
  Animal {
    tag: new.tag,
    sample: Tube { label, volume_ul: new.volume_ul },
    earlier_samples: if known is some(was) { was.earlier_samples + [was.sample] } else { [] },
  }
}

fn must_be_alone(state: State, animal: Animal) -> Bool {
  animal.earlier_samples.any(tube => results.rules_out_pooling(state, tube))
}

spec fn is_as_sent(animal: Animal, sent: NewSample) -> Bool {
  animal.tag == sent.tag and animal.sample.volume_ul == sent.volume_ul
}

// ## A rancher's refusals, in order

fn check_no_repeats(rancher: Rancher, samples: [NewSample]) {
  var seen = Set<(Text, Text)>()
  for index, sample in samples {
    if not seen.add(herd.key_for(rancher, sample.tag)) {
      fail at_entry(error.bad_request("the tag is given twice"), index)
    }
  }
}

// `state` has the entries before this one. The herd's limit comes after them all, in `State.rules`.
fn check_entry(state: State, rancher: Rancher, new: NewSample, known: Animal?) {
  claim if succeeds and known is some(was) { gave_no_answer(state, was.sample.label) }

  // A tag that's already saved is let through, since its animal may need another sample.
  if not spelling.can_look_up(new.tag) and known?.tag != new.tag {
    refusal = error.bad_request(
      "can't have an invisible or garbled character, an unusual space, or . or .. as a part"
    )
    fail error.with_field(refusal, "tag")
  }

  if known is some(animal) and not status_of(state, animal.sample).needs_new_sample {
    fail error.conflict("this animal doesn't need another sample", code: "already_sampled")
  }

  if known is none and herd.find_similar(state, rancher, new.tag) is some(other) {
    fail too_similar_to(other.tag)
  }

  needed_ul = state.require_settings().assay.individual_draw_ul
  if new.volume_ul < needed_ul {
    fail error.new(422, "a sample needs at least {needed_ul} µL", code: "too_little")
  }
}

// Gives a refusal the field of its entry, such as `samples[1]` or `samples[1].tag`.
fn at_entry(take refusal: error.Error, index: Size) -> error.Error {
  inner = error.field_of(refusal)
  field = if inner.is_empty() { "samples[{index}]" } else { "samples[{index}].{inner}" }
  error.with_field(refusal, field)
}

// An error's own message is logged, so the tag is kept out of that, and `name_similar_tag` puts it
// in the reply.
fn too_similar_to(other: Tag) -> error.Error {
  refusal = error.conflict("the tag is too similar to another", code: "similar_tag")
  error.with_sentence(refusal, `the tag is too similar to {tag}`, [("tag", other)])
}

data Refusal is Json { error: Text, message: Text, field: Text }

fn name_similar_tag(_: Request, failure: error.Error) -> Response {
  code = failure.client_code()
  if code == "similar_tag" and failure.sentence() is some((sentence, [(_, tag)])) {
    field = error.field_of(failure)
    message = "{field}: " + sentence.replace(`{tag}`, tag)
    return http.json(409, json.encode(Refusal { error: code, message, field }))
  }

  fail failure
}
