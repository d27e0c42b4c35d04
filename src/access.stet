// Who is calling, and what they may do. All planners work for one line, and share everything. A
// container has a key of its own, which a planner issues.
import codec
import error
import server/auth
import server/config
import server/http
import server/verbs
import ./state { database }

pub const planner_role = 1
const container_role = 0

pub type Planner = http.Staff<Text>

// The id that a container is signed in with.
fn container_id(number: Str) -> Text { "container:{number}" }

pub fn is_container(caller_id: Str, role: Int, number: Str) -> Bool {
  // The routes and `State.rules` both call this, so only this claim would notice a mistake in it.
  claim if result { role != planner_role and caller_id == "container:{number}" }
  claim if role == container_role and caller_id == "container:{number}" { result }

  role == container_role and caller_id == container_id(number)
}

pub fn sign_in(planners: config.Tokens, request: http.SignInRequest) -> auth.SignIn<Text> {
  if auth.verify_token(request.bearer(), planners) is some(proof) {
    return auth.by_proof(proof, planner_role)
  }

  auth.by_hash(request.bearer(), hash => {
    number = database.state().container_with_key(codec.hex(hash)) else return :unknown
    :found(container_id(number), container_role)
  })
}

data InPath { number: Text }

// The container whose number is in the path. Not even a planner may speak for it.
pub check ThisContainer { pub readonly caller: http.SignedIn<Text>, pub readonly number: Text }

pub ThisContainer is verbs.Caller<Text> {
  checks = ["this container"]

  fn admit(
    take by: http.SignedIn<Text>,
    given: InPath,
    edit _tx: verbs.NoDatabase,
  ) -> ThisContainer {
    if not is_container(by.id, by.role, given.number) { fail error.forbidden() }
    ThisContainer { caller: by, number: given.number }
  }
}

pub check ThisContainerOrPlanner {}

pub ThisContainerOrPlanner is verbs.Caller<Text> {
  checks = ["this container or a planner"]

  fn admit(
    take by: http.SignedIn<Text>,
    given: InPath,
    edit _tx: verbs.NoDatabase,
  ) -> ThisContainerOrPlanner {
    if by.role != planner_role and not is_container(by.id, by.role, given.number) {
      fail error.forbidden()
    }

    ThisContainerOrPlanner {}
  }
}
