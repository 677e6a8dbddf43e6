// Who is calling. Everyone works at one bistro and may read all of its books, so a role only
// decides what they may change.
import json { Json }
import keys
import sql { Row }
import server/auth
import server/http
import server/tables
import server/verbs

// In order of rank, since the library knows a role by its number. Each may do all that those
// before it may.
pub type Role = kitchen | bookkeeper | manager
pub Role is Json
pub Role is Row

// A handler's first parameter is one of these.
pub type Employee = http.SignedIn<Text>
pub type Bookkeeper = verbs.HasRole<Text, 1>
pub type Manager = http.Staff<Text>

expect Int(Role.bookkeeper) == 1

// The first migration adds this account, which is a manager's.
const admin_id: Str = "1"

data TokenOwner is Row { id: Int, role: Role }

// The admin's token is a setting. Every other is stored, as its hash.
pub fn sign_in(request: http.SignInRequest, admin_token: keys.Key) -> auth.SignIn<Text> {
  proof = auth.verify_key("ADMIN_TOKEN", request.bearer(), admin_token) catch e {
    return auth.key_unavailable(e)
  }

  if proof is not none {
    return auth.by_proof_lookup(proof, _ => :found(copy admin_id, Int(Role.manager)))
  }

  auth.by_hash(request.bearer(), hash => {
    owner = Accounts.whole().find_by_token<TokenOwner>("token_hash", hash) else return :unknown
    :found("{owner.id}", Int(owner.role))
  })
}

pub type Accounts {}

Accounts is tables.OfMember {
  name = "account"
  member_column = "id"
}

pub fn accounts(manager: Manager) -> sql.Writable<Accounts, sql.Everyone> {
  Accounts.whole().for_staff(manager)
}
