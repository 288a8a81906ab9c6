// Who may see whose logs and sales, as NOTES.md has it. The queries' claims compare with this, and
// it doesn't call access.stet, or a mistake there would change the rule along with the code.
import server/backend { User }
import ./roles
import ./state { Sale, TeakLog }

pub spec fn is_member(user: User) -> Bool { roles.with_rank(user.role) != :newcomer }

pub spec fn sees_all_logs(user: User) -> Bool { roles.with_rank(user.role) is :grader | :manager }

pub spec fn sees_log(user: User, log: TeakLog?) -> Bool {
  log is some(saved) and is_member(user) and (saved.grower_id == user.id or sees_all_logs(user))
}

pub spec fn sees_sales_of(user: User, grower_id: Str) -> Bool {
  is_member(user) and (grower_id == user.id or roles.with_rank(user.role) == :manager)
}

pub spec fn sees_sale(user: User, sale: Sale?) -> Bool {
  sale is some(saved) and sees_sales_of(user, saved.grower_id)
}
