// Who may call the service. Riders and drivers never do.
import error
import server/auth
import server/config
import server/http { SignedIn }
import server/verbs

// Neither role includes the other.
const dispatch_role = 1
const phone_role = 2

// The store keeps idempotency keys under the caller's id, so all of dispatch's tokens have this
// one, whatever they're named. Changing it would forget a day's keys.
const dispatch_id = "dispatch"

pub type Tokens { dispatch: config.Tokens, phone: config.Tokens }

pub fn Tokens.from_settings() -> Tokens {
  Tokens {
    dispatch: config.tokens_from_env("DISPATCH_TOKENS"),
    phone: config.tokens_from_env("PHONE_TOKENS"),
  }
}

// A token that's in both lists counts as dispatch's, so it can't be used to learn a real number.
pub fn Tokens.sign_in(self, request: http.SignInRequest) -> auth.SignIn<Text> {
  if auth.verify_token(request.bearer(), @dispatch) is some(proof) {
    return auth.by_proof_lookup(proof, _ => :found(dispatch_id, dispatch_role))
  }

  auth.by_proof(auth.verify_token(request.bearer(), @phone), phone_role)
}

pub check Dispatch { pub caller: SignedIn<Text> }

pub Dispatch is verbs.Caller<Text> {
  checks = ["dispatch"]
  fn admit(take by: SignedIn<Text>, _given: (), edit _tx: verbs.NoDatabase) -> Dispatch {
    if by.role != dispatch_role { fail error.forbidden() }
    Dispatch { caller: by }
  }
}

pub check PhoneSystem { caller: SignedIn<Text> }

pub PhoneSystem is verbs.Caller<Text> {
  checks = ["phone_system"]
  fn admit(take by: SignedIn<Text>, _given: (), edit _tx: verbs.NoDatabase) -> PhoneSystem {
    if by.role != phone_role { fail error.forbidden() }
    PhoneSystem { caller: by }
  }
}
