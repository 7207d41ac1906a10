// Who is calling. Clerks are the server's staff, and their tokens come from a setting. Members get
// theirs from a clerk.
import codec
import server/auth
import server/config
import server/http
import ./state { clerk_role, database, member_role }

pub fn sign_in(clerks: config.Tokens, request: http.SignInRequest) -> auth.SignIn<Text> {
  if auth.verify_token(request.bearer(), clerks) is some(proof) {
    return auth.by_proof(proof, clerk_role)
  }

  auth.by_hash(request.bearer(), hash => {
    member_id = database.state().token_holder(codec.hex(hash)) else return :unknown
    :found(member_id, member_role)
  })
}
