// A rancher's animals: finding one by its tag, and the routes that show their results.
part hiding

import error
import json { Json }
import unicode
import server/http { Request, SignedIn }
import server/private_rows { Private }
import server/verbs { Verbs }
import ./access { Rancher, Role }
import ./batch { Tube }
import ./results { Status }
import ./spelling
import ./state { Animal, Reason, State, database }
import ./terms { animal_at, is_status_of }

pub fn add_routes(edit router: http.Router<Text>) {
  router.read("GET /animals", list)
  router.read("GET /animals/:tag*", show)
}

// Tags that differ only in case, or in spaces at their ends, name the same animal.
pub fn key_for(rancher: Rancher, tag: Str) -> (Text, Text) { (rancher.id(), unicode.name_key(tag)) }

pub fn find(state: State, rancher: Rancher, tag: Str) -> Animal? {
  rancher.read(try state.animals.get(key_for(rancher, tag)))
}

pub fn find_similar(state: State, rancher: Rancher, tag: Str) -> Animal? {
  similar = state.animals.all_with_key(it => it.likeness, (rancher.id(), spelling.likeness(tag)))
  rancher.read(try similar.limit(1).values().first())
}

pub data SampleView is Json {
  label: Text,
  volume_ul: Int,
  measured_ul: Int?,
  status: Status,
  reason: Reason?,
}

fn sample_view(state: State, sample: Tube) -> SampleView {
  standing = results.standing_of_sample(state, sample)
  SampleView {
    label: sample.label,
    volume_ul: sample.volume_ul,
    measured_ul: standing.tube.measured_ul,
    status: standing.status,
    reason: standing.reason,
  }
}

// An animal's status is that of its latest sample.
pub data AnimalView is Json {
  tag: Text,
  label: Text,
  volume_ul: Int,
  measured_ul: Int?,
  status: Status,
  reason: Reason?,
  needs_new_sample: Bool,
  earlier_samples: List<SampleView>,
}

pub fn view(state: State, animal: Animal) -> AnimalView {
  claim shows(result, state, animal)

  latest = sample_view(state, animal.sample)
  AnimalView {
    tag: animal.tag,
    label: latest.label,
    volume_ul: latest.volume_ul,
    measured_ul: latest.measured_ul,
    status: latest.status,
    reason: latest.reason,
    needs_new_sample: latest.status.needs_new_sample,
    earlier_samples: animal.earlier_samples.map(tube => sample_view(state, tube)),
  }
}

// Each label is shown with its own sample's status.
spec fn shows(shown: AnimalView, state: State, animal: Animal) -> Bool {
  shown.tag == animal.tag
    and shown.label == animal.sample.label
    and shown.volume_ul == animal.sample.volume_ul
    and is_status_of(shown.status, state, shown.label)
    and shown.needs_new_sample == (shown.status is :flagged | :inconclusive | :rejected)
    and shown.earlier_samples.size == animal.earlier_samples.size
    and every i, earlier in shown.earlier_samples {
      earlier.label == animal.earlier_samples[i].label
        and is_status_of(earlier.status, state, earlier.label)
    }
}

pub data Animals is Json { animals: List<AnimalView>, next: Text? = none }

data Wanted is http.Query { from: Text = "", status: Status? }

fn list(caller: SignedIn<Text>, request: Request, wanted: Wanted) -> Animals {
  database.read(request, state => {
    rancher = access.rancher_for(caller)
    page = state.animals.all()
      .under(rancher.id()).page<AnimalView>(wanted.from, 200, (_, stored) => {
        animal = view(state, try rancher.read(stored))
        if wanted.status is none or wanted.status == animal.status { animal } else { none }
      })

    Animals { animals: page.items, next: page.next }
  })
}

fn show(caller: SignedIn<Text>, request: Request, tag: http.WithSlashes) -> AnimalView {
  database.read(request, state => look_up(state, caller, tag.text))
}

fn look_up(state: State, caller: SignedIn<Text>, tag: Str) -> AnimalView {
  spec key = (caller.id, unicode.name_key(tag))
  claim succeeds
    == (caller.role == Role.rancher.rank and state.animals.row(key)?.owner == caller.id)
  claim if succeeds {
    animal_at(state, key) is some(animal) and shows(result, state, animal)
  }

  view(state, error.found(find(state, access.rancher_for(caller), tag)))
}
