// Who may see and do what. Queries and mutations get their rows from these functions, and don't
// test the user themselves.
import calls
import server/backend { User }
import ./roles { Role }
import ./state { State, TeakLog }

pub table Right | refusal: Str {
  take_part     | "The cooperative's manager hasn't let you in yet."
  manage_people | "Only the manager can do that."
}

table role_may(role: Role, right: Right) -> Bool {
  :newcomer | _              => false
  _         | :take_part     => true
  :manager  | :manage_people => true
  _         | _              => false
}

pub fn may(user: User, right: Right) -> Bool { role_may(roles.with_rank(user.role), right) }

pub fn permit(user: User, right: Right) {
  if not may(user, right) { fail calls.forbidden(right.refusal) }
}

// ## Logs

pub fn own_logs(db: State, user: User) -> List<(Int, TeakLog)> {
  permit(user, :take_part)
  db.logs.all_with_key(it => it.grower, user.id).to_list()
}
