// Who may see and do what. Queries and mutations get their rows from these functions, and don't
// test the user themselves.
import server/backend { User }
import ./state { State, TeakLog }

pub fn own_logs(db: State, user: User) -> List<(Int, TeakLog)> {
  db.logs.all_with_key(it => it.grower, user.id).to_list()
}
