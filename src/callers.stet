// Who may call the service. Riders and drivers never do.
import error
import server/auth
import server/config
import server/http { SignedIn }
import server/verbs

const dispatch_role = 1

pub type Tokens { dispatch: config.Tokens }

pub fn Tokens.from_settings() -> Tokens {
  Tokens { dispatch: config.tokens_from_env("DISPATCH_TOKENS") }
}

pub fn Tokens.sign_in(self, request: http.SignInRequest) -> auth.SignIn<Text> {
  auth.by_proof(auth.verify_token(request.bearer(), @dispatch), dispatch_role)
}

pub check Dispatch { pub caller: SignedIn<Text> }

pub Dispatch is verbs.Caller<Text> {
  checks = ["dispatch"]
  fn admit(take by: SignedIn<Text>, _given: (), edit _tx: verbs.NoDatabase) -> Dispatch {
    if by.role != dispatch_role { fail error.forbidden() }
    Dispatch { caller: by }
  }
}
