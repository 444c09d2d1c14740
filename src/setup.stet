// The routes for the lab's settings.
import error
import json { Json }
import server/http { Request, Response, SignedIn, Staff }
import server/verbs { Verbs }
import ./access
import ./batch
import ./lab { Assay, PoolSize, Rate, Settings }
import ./pooling
import ./state { State, database }
import ./terms { is_lowered }

pub fn add_routes(edit router: http.Router<Text>) {
  router.read("GET /settings", show)

  // A lower limit may split every unfinished batch, in one change.
  router.with(http.Options { cpu: 20s }, group => group.write("PUT /settings", change))
}

data SettingsView is Json { expected_rate: Rate, assay: Assay, check_in: Bool, pool_size: Int }

fn view(settings: Settings) -> SettingsView {
  SettingsView {
    expected_rate: settings.expected_rate,
    assay: settings.assay,
    check_in: settings.check_in,
    pool_size: settings.pool_size(),
  }
}

fn show(caller: SignedIn<Text>) -> SettingsView {
  access.check_admitted(caller.role)
  view(database.state().require_settings())
}

data NewSettings is Json { expected_rate: Rate, assay: Assay, check_in: Bool? }

fn change(vet: Staff<Text>, request: Request, new: NewSettings) -> Response {
  database.write(request, vet, (state, tx) => {
    access.check_role(tx.role, :veterinarian)
    if state.settings?.assay is some(was) {
      assay = new.assay
      if not assay.has_same_draws(was) { check_draws_can_change(state, assay) }
      if assay.dilution_limit < was.dilution_limit { lower_limit(edit state, assay.dilution_limit) }
    }

    check_in = new.check_in else state.settings?.check_in else false
    settings = Settings { expected_rate: new.expected_rate, assay: new.assay, check_in }
    state.settings = settings
    pooling.fill_pools(edit state, edit tx)
    http.json_of(200, view(settings))
  })
}

// The samples that are under way were measured against the draws as they are.
fn check_draws_can_change(state: State, assay: Assay) {
  if state.batches.count_by(it => it.is_finished, false) > 0 {
    fail error.conflict("the draws can't change until every job is reported", code: "lab_busy")
  }

  if not state.waiting.all().values().all(tube => batch.can_be_pooled(assay, tube.usable_ul())) {
    fail error.conflict("a sample that's waiting is too small for that assay", code: "lab_busy")
  }
}

// A batch whose unfinished jobs all fit is left alone, since its later ones can be no larger.
fn lower_limit(edit state: State, limit: PoolSize) {
  claim every id: Text { is_lowered(old state, state, id, limit) }

  unfinished = state.batches.all_with_key(it => it.is_finished, false).keys()
  for done, id in unfinished {
    invariant every other: Text {
      if (any i in 0..done { unfinished[i] == other }) {
        is_lowered(old state, state, other, limit)
      } else {
        state.batches.row(other) == (old state).batches.row(other)
      }
    }

    var batch = state.batches.get(id) else panic("the index has just listed it")
    if not batch.jobs.any(job => job.is_unfinished() and job.span.size() > limit) { continue }
    batch.lower_limit(limit)
    state.batches.put(id, batch)
  }
}
