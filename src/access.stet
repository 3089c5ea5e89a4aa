// Who may do what. The service belongs to one laboratory, whose staff all see the same data.
import codec
import error
import server/auth
import server/config
import server/http
import server/saved_state { Tx }
import server/verbs
import ./state { database }

// A higher role includes the lower ones, so a scientist can do a technician's work too.
pub const sampler_role = 0
pub const technician_role = 1
pub const scientist_role = 2

pub type Scientist = verbs.HasRole<Text, 2>

// The prefix keeps a sampler apart from a person of the same name.
pub fn sampler_id(name: Str) -> Text { "sampler:{name}" }

pub fn require_sampler(caller: http.SignedIn<Text>, name: Str) {
  if caller.role != sampler_role or caller.id != sampler_id(name) { fail error.forbidden() }
}

pub fn speaks_for(tx: Tx, sampler: Str) -> Bool {
  tx.role >= technician_role or tx.user_id == sampler_id(sampler)
}

pub type StaffTokens { scientists: config.Tokens, technicians: config.Tokens }

pub fn StaffTokens.from_env() -> StaffTokens {
  StaffTokens {
    scientists: config.tokens_from_env("SCIENTIST_TOKENS"),
    technicians: config.tokens_from_env("TECHNICIAN_TOKENS"),
  }
}

pub fn sign_in(staff: StaffTokens, request: http.SignInRequest) -> auth.SignIn<Text> {
  if auth.verify_token(request.bearer(), staff.scientists) is some(proof) {
    return auth.by_proof(proof, scientist_role)
  }

  if auth.verify_token(request.bearer(), staff.technicians) is some(proof) {
    return auth.by_proof(proof, technician_role)
  }

  auth.by_hash(request.bearer(), hash => {
    name = database.state().sampler_with_key(codec.hex(hash)) else return :unknown
    :found(sampler_id(name), sampler_role)
  })
}
