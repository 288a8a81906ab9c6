// What the server saves, and the rules that it follows. Rows are held in memory, and each change is
// synced to a log on disk before the reply is sent.
import server/members
import server/saved_state
import server/store
import ../share/grades { Grade }
import ../share/timber { Measures }
import ./log_rules { Actor }
import ./roles { Role }

// A form shows the message that follows each `where`.
pub type UserName = Text
  where not it.is_blank() and it.char_count() <= 100, "Enter a name of up to 100 characters."

pub type Note = Text where it.char_count() <= 200, "Keep this to 200 characters."

pub data Grading { grade: Grade, note: Note, grader_id: Text, at: Moment }

pub data TeakLog {
  grower_id: Text,
  measures: Measures,
  gradings: List<Grading> = [],  // The last of these stands.
}

// The cooperative's grade, or none while the log waits for one.
pub fn TeakLog.grade(self) -> Grade? { @gradings.last()?.grade }

pub data LogIndexes { grower: store.Index<Text> }

pub LogIndexes is store.Indexes<Int, TeakLog> {
  fn add_keys(edit self, _number: Int, log: TeakLog) { @grower.add(log.grower_id) }
}

pub type State {
  // By user id. Show these to others, and not email addresses.
  pub names: store.Table<Text, UserName> = store.Table(),

  // By the number that's written on the log's end. No number is given out twice.
  pub logs: store.Table<Int, TeakLog, store.InMemory, LogIndexes> = store.Table(),
  pub last_log_number: Int = 0,
}

pub State is store.Tables

pub const database = saved_state.Database<State>.new()

// Users sign in with an email address that they've shown is theirs. Their session is in a cookie.
pub const store_options: saved_state.Options = saved_state.Options {
  members: members.Options {
    token_transport: :cookie,
    names: :confirmed_emails,
    top_role: Role.manager.rank(),  // This lets one manager remove another who has left.
  },
}

pub State is saved_state.Stored {
  keeps_members = true
  keeps_jobs = true
  staff_role = Role.manager.rank()  // The lowest rank for an export that takes `Staff`.

  // This runs after every change, and if a rule is broken, nothing is saved. Each `proved require`
  // also has `stet prove` show that no mutation can break that rule.
  fn rules(before: State, after: State, edit tx: saved_state.Tx) {
    State { names, logs, last_log_number: _ } = after
    actor = Actor { id: tx.user_id, role: roles.with_rank(tx.role) }

    only_own_name = names.all_changes(before.names, (member_id, _, _) => member_id == actor.id)
    tx.guard_rule(
      "only a manager can set someone else's name",
      only_own_name or actor.role == :manager,
    )

    kept_growers = tx.keeps_rule(
      "a log belongs to the member who entered it",
      logs.all_changes(before.logs, (_, was, now) => log_rules.keeps_grower(actor, was, now)),
    )
    proved require kept_growers

    kept_graders = tx.keeps_rule(
      "only a grader grades, and never their own log",
      logs.all_changes(before.logs, (_, was, now) => log_rules.may_grade(actor, was, now)),
    )
    proved require kept_graders

    kept_history = tx.keeps_rule(
      "a log keeps every grade, under the name of who gave it",
      logs.all_changes(before.logs, (_, was, now) => log_rules.keeps_history(actor, was, now)),
    )
    proved require kept_history

    kept_corrections = tx.keeps_rule(
      "a log is corrected by a grader, or by its grower until it's graded",
      logs.all_changes(before.logs, (_, was, now) => log_rules.may_correct(actor, was, now)),
    )
    proved require kept_corrections
  }
}
