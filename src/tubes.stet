// The routes about one sample's tube, which is found by the label that's written on it.
import error
import json { Json }
import server/http { SignedIn }
import server/verbs { Verbs }
import ./access
import ./jobs
import ./pooling
import ./results { Status }
import ./state { State, database }

pub fn add_routes(edit router: http.Router<Text>) { router.read("GET /tubes/:label", show) }

// It has nothing about the tube's animal or rancher.
data TubeView is Json { label: Text, status: Status, volume_ul: Int, measured_ul: Int?, job: Text? }

fn view(state: State, label: Str) -> TubeView {
  standing = error.found(results.standing_of(state, label))
  TubeView {
    label,
    status: standing.status,
    volume_ul: standing.tube.volume_ul,
    measured_ul: standing.tube.measured_ul,
    job: jobs.unfinished_for(state, label)?.text(),
  }
}

fn show(caller: SignedIn<Text>, label: Str) -> TubeView {
  access.check_lab_staff(caller.role)
  view(database.state(), pooling.read_label(label))
}
