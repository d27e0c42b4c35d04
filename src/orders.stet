// The planners' routes for orders.
import error
import json { Json }
import server/http { Request, Response }
import server/verbs { Verbs }
import ./access { Planner }
import ./plan { Order }
import ./state { change_plans, State }

pub fn add_routes(edit router: http.Router<Text>) {
  // allow(mass-assignment): a planner sets every field of an order.
  router.write("POST /orders", create)
  router.write("PATCH /orders/:id", amend)
  router.write("DELETE /orders/:id", cancel)
}

data SavedOrder is Json { id: Text, order: Order }

fn create(planner: Planner, request: Request, order: Order) -> Response {
  change_plans(request, planner, (state, tx) => {
    id = tx.new_id()
    save(edit state, id, order, tx.now)
    http.json_of(201, SavedOrder { id, order })
  })
}

fn amend(planner: Planner, request: Request, id: Str, patch: http.Patch<Order>) -> Response {
  change_plans(request, planner, (state, tx) => {
    // allow(mass-assignment): a planner may correct any field of an order.
    order = patch.applied_to(error.found(state.orders.get(id)))
    save(edit state, id, order, tx.now)
    http.json_of(200, SavedOrder { id, order })
  })
}

fn cancel(planner: Planner, request: Request, id: Str) -> Response {
  change_plans(request, planner, (state, _) => {
    if not state.orders.has(id) { fail error.not_found() }
    state.orders.remove(id)
    state.acknowledgements.remove(id)
    http.empty(204)
  })
}

fn save(edit state: State, id: Str, order: Order, now: Moment) {
  if not state.voyages.has(order.voyage) {
    fail error.new(422, "Enter the voyage first.", code: "unknown_voyage")
  }

  // Closing an order early would leave a loaded container with no instructions.
  if order.unloaded_at is some(end) and end > now {
    fail error.new(422, "Enter unloaded_at once it has happened.", code: "not_unloaded_yet")
  }

  if state.is_double_booked(id, order) {
    fail error.conflict("The container has another order at that time.", code: "container_in_use")
  }

  if state.orders.get(id) is some(earlier) and not earlier.keeps_acknowledgements(order) {
    state.acknowledgements.remove(id)
  }

  state.orders.put(id, order)
}
