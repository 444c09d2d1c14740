// The routes for the lab's settings.
import error
import json { Json }
import server/http { Request, Response, SignedIn, Staff }
import server/verbs { Verbs }
import ./access
import ./batch
import ./lab { Assay, Rate, Settings }
import ./pooling
import ./state { State, database }

pub fn add_routes(edit router: http.Router<Text>) {
  router.read("GET /settings", show)

  // allow(mass-assignment): The veterinarian is meant to set every field.
  router.write("PUT /settings", change)
}

data SettingsView is Json { expected_rate: Rate, assay: Assay, pool_size: Int }

fn view(settings: Settings) -> SettingsView {
  SettingsView {
    expected_rate: settings.expected_rate,
    assay: settings.assay,
    pool_size: settings.pool_size(),
  }
}

fn show(caller: SignedIn<Text>) -> SettingsView {
  access.check_admitted(caller.role)
  view(pooling.settings_of(database.state()))
}

fn change(vet: Staff<Text>, request: Request, settings: Settings) -> Response {
  database.write(request, vet, (state, tx) => {
    access.check_role(tx.role, :veterinarian)
    if state.settings?.assay != settings.assay { check_assay_can_change(state, settings.assay) }
    state.settings = settings
    pooling.fill_pools(edit state, edit tx)
    http.json_of(200, view(settings))
  })
}

// The samples that are under way were measured against the assay as it is.
fn check_assay_can_change(state: State, assay: Assay) {
  if state.batches.count_by(it => it.is_finished, false) > 0 {
    fail error.conflict("the assay can't change until every job is reported", code: "lab_busy")
  }

  if not state.waiting.all().values().all(tube => batch.can_be_pooled(assay, tube.volume_ul)) {
    fail error.conflict("a sample that's waiting is too small for that assay", code: "lab_busy")
  }
}
