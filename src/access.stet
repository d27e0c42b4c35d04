// Who is calling, and what they may do. All planners work for one line, and share everything. A
// container has a key of its own, which a planner issues.
import codec
import server/auth
import server/config
import server/http
import ./state { database }

pub const planner_role = 1
const container_role = 0

pub type Planner = http.Staff<Text>

// The id that a container is signed in with.
pub fn container_id(number: Str) -> Text { "container:{number}" }

pub fn sign_in(planners: config.Tokens, request: http.SignInRequest) -> auth.SignIn<Text> {
  if auth.verify_token(request.bearer(), planners) is some(proof) {
    return auth.by_proof(proof, planner_role)
  }

  auth.by_hash(request.bearer(), hash => {
    number = database.state().container_with_key(codec.hex(hash)) else return :unknown
    :found(container_id(number), container_role)
  })
}
