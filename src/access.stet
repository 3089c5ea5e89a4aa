// Who may do what. The service belongs to one laboratory, whose staff all see the same data.
import server/auth
import server/config
import server/http
import server/verbs

// A higher role includes the lower ones, so a scientist can do a technician's work too.
pub const technician_role = 1
pub const scientist_role = 2

pub type Scientist = verbs.HasRole<Text, 2>

pub type StaffTokens { scientists: config.Tokens, technicians: config.Tokens }

pub fn StaffTokens.from_env() -> StaffTokens {
  StaffTokens {
    scientists: config.tokens_from_env("SCIENTIST_TOKENS"),
    technicians: config.tokens_from_env("TECHNICIAN_TOKENS"),
  }
}

pub fn sign_in(staff: StaffTokens, request: http.SignInRequest) -> auth.SignIn<Text> {
  if auth.verify_token(request.bearer(), staff.scientists) is some(proof) {
    return auth.by_proof(proof, scientist_role)
  }

  auth.by_proof(auth.verify_token(request.bearer(), staff.technicians), technician_role)
}
