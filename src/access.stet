// Who is calling, and what they may do. All planners work for one line, and share everything.
import server/auth
import server/config
import server/http

pub const planner_role = 1

pub type Planner = http.Staff<Text>

pub fn sign_in(planners: config.Tokens, request: http.SignInRequest) -> auth.SignIn<Text> {
  auth.by_proof(auth.verify_token(request.bearer(), planners), planner_role)
}
