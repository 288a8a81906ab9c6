// Who may see and do what to whose logs and sales, as NOTES.md has it. Claims compare with this. It
// doesn't call access.stet, or a mistake there would change the rule along with the code.
import server/backend { User }
import ./access { LogAction, SaleAction }
import ./roles
import ./state { Sale, TeakLog }

pub spec fn is_member(user: User) -> Bool { roles.with_rank(user.role) != :newcomer }

pub spec fn sees_all_logs(user: User) -> Bool { roles.with_rank(user.role) is :grader | :manager }

pub spec fn sees_log(user: User, log: TeakLog?) -> Bool {
  log is some(saved) and is_member(user) and (saved.grower_id == user.id or sees_all_logs(user))
}

pub spec fn sees_sales_of(user: User, grower_id: Str) -> Bool {
  is_member(user) and (grower_id == user.id or roles.with_rank(user.role) == :manager)
}

pub spec fn sees_sale(user: User, sale: Sale?) -> Bool {
  sale is some(saved) and sees_sales_of(user, saved.grower_id)
}

pub spec fn may_do_to_log(user: User, log: TeakLog, action: LogAction) -> Bool {
  is_own = log.grower_id == user.id
  is_its_grader = roles.with_rank(user.role) == :grader and not is_own
  sees_log(user, log) and match action {
    :see => true
    :grade => log.fate is :unsold and is_its_grader
    :correct => log.fate is :unsold and (is_its_grader or (is_own and log.gradings.is_empty()))
    :sell => is_own
      and (log.fate is :sale_canceled or (log.fate is :unsold and not log.gradings.is_empty()))
  }
}

pub spec fn may_do_to_sale(user: User, sale: Sale, action: SaleAction) -> Bool {
  sees_sale(user, sale) and match action {
    :see => true
    :correct => sale.canceler_id is none and sale.grower_id == user.id
    :cancel => sale.canceler_id is none
  }
}
