// The routes by which ranchers register samples and see their results.
part hiding

import error
import json { Json }
import unicode
import server/http { Created, Reply, Request, Response, SignedIn }
import server/private_rows { Private }
import server/saved_state { Tx }
import server/verbs { Verbs }
import ./access { Rancher, Role }
import ./batch { Tube }
import ./intake
import ./lab { Microliters }
import ./labels
import ./pooling
import ./results { Status, status_of }
import ./spelling
import ./state { Animal, Reason, State, Tag, database }
import ./terms {
  animal_at, is_kept_alone, is_registered, is_status_of, is_suspect, isolates_suspects,
  keeps_animals, lab_matches_herds, only_registers_for, spoils_no_sample,
}

pub fn add_routes(edit router: http.Router<Text>) {
  router.with(
    http.Options { max_body: 1 << 20 },
    group => group.write("POST /samples", add_samples),
  )
  router.read("GET /animals", list)
  router.read("GET /animals/:tag*", show)
}

data SampleView is Json {
  label: Text,
  volume_ul: Int,
  measured_ul: Int?,
  status: Status,
  reason: Reason?,
}

fn sample_view(state: State, sample: Tube) -> SampleView {
  standing = results.standing_of_sample(state, sample)
  SampleView {
    label: sample.label,
    volume_ul: sample.volume_ul,
    measured_ul: standing.tube.measured_ul,
    status: standing.status,
    reason: standing.reason,
  }
}

// An animal's status is that of its latest sample.
data AnimalView is Json {
  tag: Text,
  label: Text,
  volume_ul: Int,
  measured_ul: Int?,
  status: Status,
  reason: Reason?,
  needs_new_sample: Bool,
  earlier_samples: List<SampleView>,
}

fn view(state: State, animal: Animal) -> AnimalView {
  claim shows(result, state, animal)

  latest = sample_view(state, animal.sample)
  AnimalView {
    tag: animal.tag,
    label: latest.label,
    volume_ul: latest.volume_ul,
    measured_ul: latest.measured_ul,
    status: latest.status,
    reason: latest.reason,
    needs_new_sample: latest.status.needs_new_sample,
    earlier_samples: animal.earlier_samples.map(tube => sample_view(state, tube)),
  }
}

// Each label is shown with its own sample's status.
spec fn shows(shown: AnimalView, state: State, animal: Animal) -> Bool {
  shown.tag == animal.tag
    and shown.label == animal.sample.label
    and shown.volume_ul == animal.sample.volume_ul
    and is_status_of(shown.status, state, shown.label)
    and shown.needs_new_sample == (shown.status is :flagged | :inconclusive | :rejected)
    and shown.earlier_samples.size == animal.earlier_samples.size
    and every i, earlier in shown.earlier_samples {
      earlier.label == animal.earlier_samples[i].label
        and is_status_of(earlier.status, state, earlier.label)
    }
}

data Animals is Json { animals: List<AnimalView>, next: Text? = none }

data NewSample is Json { tag: Tag, volume_ul: Microliters }
type NewSampleList = List<NewSample> where 1 <= it.size <= 1_000
data NewSamples is Json { samples: NewSampleList }

// If one sample is refused, none is registered.
fn add_samples(caller: SignedIn<Text>, request: Request, new: NewSamples) -> Response {
  database.write(request, caller, (state, tx) => {
    animals = add_all(edit state, edit tx, new.samples)
    pooling.fill_pools(edit state, edit tx)
    Created(Animals { animals: animals.map(animal => view(state, animal)) }).respond()
  })
}

fn add_all(edit state: State, edit tx: Tx, samples: [NewSample]) -> List<Animal> {
  claim if succeeds { only_registers_for(tx.user_id, old state, state) }
  claim if succeeds {
    tx.role == Role.rancher.rank and isolates_suspects(old state, state)
  }

  claim if succeeds {
    result.size == samples.size and every i, animal in result { is_as_sent(animal, samples[i]) }
  }

  rancher = access.rancher_of_change(tx)
  check_no_repeats(rancher, samples)
  var animals = List<Animal>()
  for index, sample in samples {
    invariant if lab_matches_herds(old state) {
      lab_matches_herds(state) and keeps_animals(old state, state)
    }

    invariant spoils_no_sample(old state, state)

    // Each entry goes by the state that the last one left, where every suspect is still one.
    invariant isolates_suspects(old state, state)
    invariant every label: Text {
      if is_suspect(old state, label) { is_suspect(state, label) }
    }

    check_tag(state, rancher, sample.tag) catch e {
      fail error.with_field(e, "samples[{index}].tag")
    }

    animals.push(add_sample(edit state, edit tx, rancher, sample) catch e {
      fail error.with_field(e, "samples[{index}]")
    })
  }

  animals
}

fn check_no_repeats(rancher: Rancher, samples: [NewSample]) {
  var seen = Set<(Text, Text)>()
  for index, sample in samples {
    if not seen.add(rancher.key(sample.tag)) {
      fail error.with_field(error.bad_request("the tag is given twice"), "samples[{index}]")
    }
  }
}

// A tag that's already saved is let through, since its animal may need another sample.
fn check_tag(state: State, rancher: Rancher, tag: Tag) {
  if spelling.can_look_up(tag) or rancher.animal(state, tag)?.tag == tag { return }
  fail error.bad_request(
    "can't have an invisible or garbled character, an unusual space, or . or .. as a part"
  )
}

fn add_sample(edit state: State, edit tx: Tx, rancher: Rancher, new: NewSample) -> Animal {
  claim if succeeds { only_registers_for(rancher.id(), old state, state) }
  claim if succeeds {
    state.animals.differs_only_at((old state).animals, rancher.key(new.tag))
  }

  claim if succeeds {
    is_as_sent(result, new) and animal_at(state, rancher.key(new.tag)) == result
  }

  // No pool gets the chance to clear an animal that's under suspicion.
  claim if succeeds {
    every tube in result.earlier_samples {
      if is_suspect(old state, tube.label) { is_kept_alone(state, result.sample.label) }
    }
  }

  sample = Tube { label: labels.make(state), volume_ul: new.volume_ul }
  var animal = Animal { tag: new.tag, sample }
  if rancher.animal(state, new.tag) is some(known) {
    if not status_of(state, known.sample).needs_new_sample {
      fail error.conflict("this animal doesn't need another sample", code: "already_sampled")
    }

    animal.earlier_samples = known.earlier_samples + [known.sample]
  } else if rancher.similar_animal(state, new.tag) is some(other) {
    fail too_similar_to(other.tag)
  }

  must_be_alone = animal.earlier_samples.any(tube => results.rules_out_pooling(state, tube))
  intake.register(edit state, edit tx, sample, must_be_alone)
  state.animals.put(rancher.key(new.tag), Private(rancher.id(), animal))

  // The new sample is the only one that's added, both to the lab and to the herd.
  prove animal_at(state, rancher.key(new.tag)) == animal

  prove if lab_matches_herds(old state) {
    every tube: Tube {
      is_registered(state, tube) == (tube == animal.sample or is_registered(old state, tube))
    }
  }

  animal
}

// An error's own message is logged, so the tag is kept out of that, and `errors` puts it in the
// reply.
fn too_similar_to(other: Tag) -> error.Error {
  refusal = error.conflict("the tag is too similar to another", code: "similar_tag")
  error.with_sentence(refusal, `the tag is too similar to {tag}`, [("tag", other)])
}

data Refusal is Json { error: Text, message: Text, field: Text }

pub fn errors(request: Request, failure: error.Error) -> Response {
  code = failure.client_code()
  if code == "similar_tag" and failure.sentence() is some((sentence, [(_, tag)])) {
    field = error.field_of(failure)
    message = "{field}: " + sentence.replace(`{tag}`, tag)
    return http.json(409, json.encode(Refusal { error: code, message, field }))
  }

  http.coded_errors(request, failure)
}

spec fn is_as_sent(animal: Animal, sent: NewSample) -> Bool {
  animal.tag == sent.tag and animal.sample.volume_ul == sent.volume_ul
}

data Wanted is http.Query { from: Text = "", status: Status? }

fn list(caller: SignedIn<Text>, request: Request, wanted: Wanted) -> Animals {
  database.read(request, state => {
    rancher = access.rancher_for(caller)
    page = state.animals.all()
      .under(rancher.id()).page<AnimalView>(wanted.from, 200, (_, stored) => {
        animal = view(state, try rancher.read(stored))
        if wanted.status is none or wanted.status == animal.status { animal } else { none }
      })

    Animals { animals: page.items, next: page.next }
  })
}

fn show(caller: SignedIn<Text>, request: Request, tag: http.WithSlashes) -> AnimalView {
  database.read(request, state => look_up(state, caller, tag.text))
}

fn look_up(state: State, caller: SignedIn<Text>, tag: Str) -> AnimalView {
  spec key = (caller.id, unicode.name_key(tag))
  claim succeeds
    == (caller.role == Role.rancher.rank and state.animals.row(key)?.owner == caller.id)
  claim if succeeds {
    animal_at(state, key) is some(animal) and shows(result, state, animal)
  }

  view(state, error.found(access.rancher_for(caller).animal(state, tag)))
}
