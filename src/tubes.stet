// The routes by which tubes are checked in, looked up and rejected, each by its written label.
import error
import json { Json }
import server/http { Request, Response, SignedIn }
import server/saved_state { Tx }
import server/verbs { Verbs }
import ./access
import ./batch { Mishap }
import ./intake
import ./jobs
import ./lab { Measured }
import ./labels
import ./paging { Cursor }
import ./pooling
import ./rejecting
import ./results { Status }
import ./state { Reason, State, database }
import ./terms { only_checks_in }

pub fn add_routes(edit router: http.Router<Text>) {
  router.with(http.Options { max_body: 1 << 20 }, group => group.write("POST /arrivals", check_in))
  router.read("GET /tubes", list_expected)
  router.read("GET /tubes/:label", show)
  router.write("POST /tubes/:label/reject", reject)
  router.write("POST /tubes/:label/cancel", cancel)
}

// It has nothing about the tube's animal or rancher.
data TubeView is Json {
  label: Text,
  status: Status,
  volume_ul: Int,
  measured_ul: Int?,
  reason: Reason?,
  job: Text?,
}

fn view(state: State, label: Str) -> TubeView {
  standing = error.found(results.standing_of(state, label))
  TubeView {
    label,
    status: standing.status,
    volume_ul: standing.tube.volume_ul,
    measured_ul: standing.tube.measured_ul,
    reason: standing.reason,
    job: jobs.unfinished_for(state, label)?.text(),
  }
}

fn show(caller: SignedIn<Text>, label: Str) -> TubeView {
  access.check_lab_staff(caller.role)
  view(database.state(), labels.read(label))
}

data ExpectedView is Json { label: Text, status: Status, volume_ul: Int, registered_at: Moment }
data ExpectedTubes is Json { tubes: List<ExpectedView>, next: Text? }

// A page has up to 200 tubes, oldest first.
fn list_expected(caller: SignedIn<Text>, request: Request, cursor: Cursor) -> ExpectedTubes {
  access.check_lab_staff(caller.role)
  database.read(request, state => {
    page = state.expected.all_by(it => it.order).page(cursor.from, 200, (label, expected) => {
      ExpectedView {
        label,
        status: :expected,
        volume_ul: expected.volume_ul,
        registered_at: expected.registered_at,
      }
    })

    ExpectedTubes { tubes: page.items, next: page.next }
  })
}

data Arrival is Json { label: Text, measured_ul: Measured? }
type ArrivalList = List<Arrival> where 1 <= it.size <= 1_000
data Arrivals is Json { tubes: ArrivalList }
data Tubes is Json { tubes: List<TubeView> }

// If one tube is refused, none is checked in.
fn check_in(caller: SignedIn<Text>, request: Request, body: http.Later<Arrivals>) -> Response {
  database.write(request, caller, (state, tx) => {
    access.check_lab_staff(tx.role)
    arrivals = with_true_labels(body.read().tubes)
    check_in_all(edit state, edit tx, arrivals)
    pooling.fill_pools(edit state, edit tx)
    http.json_of(200, Tubes { tubes: arrivals.map(arrival => view(state, arrival.label)) })
  })
}

fn with_true_labels(written: [Arrival]) -> List<Arrival> {
  arrivals = written.map(arrival => Arrival { ..arrival, label: labels.read(arrival.label) })
  var seen = Set<Text>()
  for index, arrival in arrivals {
    if seen.has(arrival.label) {
      fail error.with_field(error.bad_request("the label is given twice"), "tubes[{index}]")
    }

    seen.add(arrival.label)
  }

  arrivals
}

fn check_in_all(edit state: State, edit tx: Tx, arrivals: [Arrival]) {
  claim if succeeds { only_checks_in(old state, state) }

  for index, arrival in arrivals {
    intake.check_in(edit state, edit tx, arrival.label, arrival.measured_ul) catch e {
      fail error.with_field(e, "tubes[{index}]")
    }
  }
}

data MishapReport is Json { reason: Mishap }

fn reject(
  caller: SignedIn<Text>,
  request: Request,
  label: Str,
  body: http.Later<MishapReport>,
) -> Response {
  database.write(request, caller, (state, tx) => {
    access.check_lab_staff(tx.role)
    true_label = labels.read(label)
    rejecting.reject(edit state, true_label, body.read().reason)
    http.json_of(200, view(state, true_label))
  })
}

fn cancel(caller: SignedIn<Text>, request: Request, label: Str) -> Response {
  database.write(request, caller, (state, tx) => {
    true_label = labels.read(label)
    access.rancher_of_change(tx).check_has_label(state, true_label)
    rejecting.cancel(edit state, true_label)
    http.json_of(200, view(state, true_label))
  })
}
