// The routes for the lab's settings.
import server/http { Request, Response, SignedIn }
import server/verbs { Verbs }
import ./access
import ./lab { Settings }
import ./state { database }

pub fn add_routes(edit router: http.Router<Text>) {
  // allow(mass-assignment): The veterinarian is meant to set every field.
  router.write("PUT /settings", change)
}

fn change(caller: SignedIn<Text>, request: Request, settings: Settings) -> Response {
  database.write(request, caller, (state, tx) => {
    access.permit_change(tx, :manage)
    state.settings = settings
    http.json_of(200, settings)
  })
}
