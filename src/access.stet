// Who is calling. Clerks are the server's staff, and their tokens come from a setting.
import server/auth
import server/config
import server/http
import ./state { clerk_role }

pub fn sign_in(clerks: config.Tokens, request: http.SignInRequest) -> auth.SignIn<Text> {
  auth.by_proof(auth.verify_token(request.bearer(), clerks), clerk_role)
}
