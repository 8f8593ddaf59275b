// Who is calling. Staff have tokens from a setting, and each system has a key that staff issued.
import codec
import error
import server/auth
import server/config
import server/http
import ./state { caller_id_of, database, staff_role, system_role }

// An upload holds several open files, so without a limit one system could take them all.
// It needs one, and a few more for retries while a dead connection times out.
pub const max_open_requests = 4

// Staff are as good as exempt, since they may download every member at once.
const staff_multiple = 1_000_000

pub fn sign_in(staff: config.Tokens, request: http.SignInRequest) -> auth.SignIn<Text> {
  if auth.verify_token(request.bearer(), staff) is some(proof) {
    return auth.by_proof(proof, staff_role).with_tenant_size(_ => staff_multiple)
  }

  auth.by_hash(request.bearer(), hash => {
    (name, _) =
      database.state().systems.find(it => it.key_hash, codec.hex(hash)) else return :unknown
    :found(caller_id_of(name), system_role)
  })
}

// Refuses everyone but the system itself, even staff.
pub fn check_is_system(caller: http.SignedIn<Text>, system: Str) {
  claim succeeds == is_system(caller, system)

  if caller.role != system_role or caller.id != caller_id_of(system) {
    fail error.forbidden("only a system can upload its own backups", code: "not_this_system")
  }
}

pub spec fn is_system(caller: http.SignedIn<Text>, system: Str) -> Bool {
  caller.role == system_role and caller.id == "system:{system}"
}
