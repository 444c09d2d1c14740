// The routes about one sample's tube, which is found by the label that's written on it.
import error
import json { Json }
import server/http { Request, Response, SignedIn }
import server/verbs { Verbs }
import ./access
import ./jobs
import ./pooling
import ./results { Status }
import ./state { Reason, State, database }

pub fn add_routes(edit router: http.Router<Text>) {
  router.read("GET /tubes", list_expected)
  router.read("GET /tubes/:label", show)
  router.write("POST /tubes/:label/reject", reject)
}

// It has nothing about the tube's animal or rancher.
data TubeView is Json {
  label: Text,
  status: Status,
  volume_ul: Int,
  measured_ul: Int?,
  reason: Reason?,
  job: Text?,
}

fn view(state: State, label: Str) -> TubeView {
  standing = error.found(results.standing_of(state, label))
  TubeView {
    label,
    status: standing.status,
    volume_ul: standing.tube.volume_ul,
    measured_ul: standing.tube.measured_ul,
    reason: standing.reason,
    job: jobs.unfinished_for(state, label)?.text(),
  }
}

fn show(caller: SignedIn<Text>, label: Str) -> TubeView {
  access.check_lab_staff(caller.role)
  view(database.state(), pooling.read_label(label))
}

data Cursor is http.Query { from: Text = "" }
data ExpectedView is Json { label: Text, status: Status, volume_ul: Int, registered_at: Moment }
data ExpectedTubes is Json { tubes: List<ExpectedView>, next: Text? }

// A page has up to 200 tubes, oldest first.
fn list_expected(caller: SignedIn<Text>, request: Request, cursor: Cursor) -> ExpectedTubes {
  access.check_lab_staff(caller.role)
  database.read(request, state => {
    page = state.expected.all_by(it => it.order).page(cursor.from, 200, (label, expected) => {
      ExpectedView {
        label,
        status: :expected,
        volume_ul: expected.volume_ul,
        registered_at: expected.registered_at,
      }
    })

    ExpectedTubes { tubes: page.items, next: page.next }
  })
}

type Mishap = lost | damaged
data Rejection is Json { reason: Mishap }

fn reject(
  caller: SignedIn<Text>,
  request: Request,
  label: Str,
  body: http.Later<Rejection>,
) -> Response {
  database.write(request, caller, (state, tx) => {
    access.check_lab_staff(tx.role)
    true_label = pooling.read_label(label)
    give_up(edit state, true_label, if body.read().reason == :lost { :lost } else { :damaged })
    http.json_of(200, view(state, true_label))
  })
}

fn give_up(edit state: State, label: Str, reason: Reason) {
  if state.expected.get(label) is some(expected) {
    state.expected.remove(label)
    return pooling.reject(edit state, expected.tube(label), reason)
  }

  if state.waiting.find(it => it.label, label) is some((id, tube)) {
    state.waiting.remove(id)
    return pooling.reject(edit state, tube, reason)
  }

  _ = error.found(results.standing_of(state, label))
  fail error.conflict("the tube is already in a job or rejected", code: "too_late")
}
