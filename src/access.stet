// Who is calling. A handler's first parameter is one of the callers below, which says who may use
// its route. The roles aren't ranks: none has another's powers.
import codec
import error
import settings
import server/auth
import server/config
import server/http { SignedIn }
import server/saved_state { Tx }
import server/verbs { NoDatabase }
import ./state { database }

pub type Role = student | staff | coordinator

// The operator sets these tokens, so that staff have no way to make themselves a coordinator.
pub type Officials { staff: config.Tokens, coordinators: config.Tokens }

pub fn Officials.from_settings() -> Officials {
  staff = config.tokens_from_env("STAFF_TOKENS")
  coordinators = config.tokens_from_env("COORDINATOR_TOKENS")
  if staff.overlaps(coordinators) {
    fail settings.invalid("COORDINATOR_TOKENS", "shares a token with STAFF_TOKENS")
  }

  Officials { staff, coordinators }
}

pub fn sign_in(officials: Officials, request: http.SignInRequest) -> auth.SignIn<Text> {
  if auth.verify_token(request.bearer(), officials.staff) is some(proof) {
    return as_official(proof, :staff)
  }

  if auth.verify_token(request.bearer(), officials.coordinators) is some(proof) {
    return as_official(proof, :coordinator)
  }

  auth.by_hash(request.bearer(), hash => {
    (id, _) =
      database.state().students.find(it => it.token_hash, codec.hex(hash)) else return :unknown
    :found(id, Int(Role.student))
  })
}

// An official's id has a colon, which no student's can, so one is never taken for the other.
fn as_official(proof: auth.Proof, role: Role) -> auth.SignIn<Text> {
  auth.by_proof_lookup(proof, it => :found("{role.name}:{it.id}", Int(role)))
}

fn wrong_role() -> error.Error {
  error.forbidden("your role can't do this", code: "wrong_role")
}

fn admit_only(caller: SignedIn<Text>, roles: [Role]) {
  if not roles.any(role => Int(role) == caller.role) { fail wrong_role() }
}

// A change that uses an official's power begins with this, since the proof of the rules can't see
// which caller its handler took.
pub fn check_role(tx: Tx, role: Role) {
  if tx.role != Int(role) { fail wrong_role() }
}

pub check Staff { pub caller: SignedIn<Text> }

pub Staff is verbs.Caller<Text> {
  checks = ["staff"]
  fn admit(take by: SignedIn<Text>, _given: (), edit _tx: NoDatabase) -> Staff {
    admit_only(by, [:staff])
    Staff { caller: by }
  }
}

pub check Student { pub caller: SignedIn<Text> }

pub Student is verbs.Caller<Text> {
  checks = ["student"]
  fn admit(take by: SignedIn<Text>, _given: (), edit _tx: NoDatabase) -> Student {
    admit_only(by, [:student])
    Student { caller: by }
  }
}

pub check Coordinator { pub caller: SignedIn<Text> }

pub Coordinator is verbs.Caller<Text> {
  checks = ["coordinator"]
  fn admit(take by: SignedIn<Text>, _given: (), edit _tx: NoDatabase) -> Coordinator {
    admit_only(by, [:coordinator])
    Coordinator { caller: by }
  }
}

// Staff or a coordinator.
pub check Official { pub caller: SignedIn<Text> }

pub Official is verbs.Caller<Text> {
  checks = ["official"]
  fn admit(take by: SignedIn<Text>, _given: (), edit _tx: NoDatabase) -> Official {
    admit_only(by, [:staff, :coordinator])
    Official { caller: by }
  }
}
