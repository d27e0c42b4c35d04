// The planners' routes for voyages.
import error
import server/http { Request, Response }
import server/verbs { Verbs }
import ./access { Planner }
import ./plan { Name, Voyage }
import ./state { change_plans, database }

pub fn add_routes(edit router: http.Router<Text>) {
  // allow(mass-assignment): a planner sets every field of a voyage.
  router.write("PUT /voyages/:id", save)
  router.read("GET /voyages/:id", show)
}

// Enters a voyage, or replaces it, as when the ship is delayed.
fn save(planner: Planner, request: Request, id: Name, voyage: Voyage) -> Response {
  change_plans(request, planner, (state, _) => {
    status: u16 = if state.voyages.has(id) { 200 } else { 201 }
    state.voyages.put(id, voyage)
    http.json_of(status, voyage)
  })
}

fn show(_: Planner, request: Request, id: Str) -> Voyage {
  error.found(database.read(request, state => state.voyages.get(id)))
}
