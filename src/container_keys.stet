// The planners' routes for the keys that containers sign in with.
import codec
import error
import json
import server/auth
import server/http { Request, Response }
import server/verbs { Verbs }
import ./access { Planner }
import ./plan { ContainerNumber }
import ./state { change_plans, ContainerKey }

pub fn add_routes(edit router: http.Router<Text>) {
  router.write("POST /containers/:number/key", issue)
  router.write("DELETE /containers/:number/key", revoke)
}

// The key is only shown once, and replaces any that the container had.
fn issue(planner: Planner, request: Request, number: ContainerNumber) -> Response {
  token = auth.new_token()
  change_plans(request, planner, (state, _) => {
    state.keys.put(number, ContainerKey { hash: codec.hex(token.hash) })
    http.json(201, json.object().put("container", number).finish()).with_token("key", token)
  })
}

fn revoke(planner: Planner, request: Request, number: ContainerNumber) -> Response {
  change_plans(request, planner, (state, _) => {
    if not state.keys.has(number) { fail error.not_found() }
    state.keys.remove(number)
    http.empty(204)
  })
}
