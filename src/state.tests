// These tests break each rule in `State.rules` on purpose. The mutations never do, so nothing else
// would notice if a rule were weakened or removed.

const sri = Actor { id: "sri", role: :grower }
const budi = Actor { id: "budi", role: :grower }
const grader = Actor { id: "joko", role: :grader }
const manager = Actor { id: "dewi", role: :manager }

// Sri has a log at each stage, under these numbers.
const waiting = 1
const graded = 2

const new_log = TeakLog { grower_id: "sri", measures: Measures { diameter: 25, length: 200 } }

fn sample_state() -> State {
  var db = State {}
  for number in [waiting, graded] { db.logs.insert(number, new_log) }
  regrade(edit db, graded, grader)
  db
}

fn change_log(edit db: State, number: Int, change: fn(edit TeakLog)) {
  var log = db.logs.get(number) else panic("the sample has that log")
  change(edit log)
  db.logs.put(number, log)
}

fn regrade(edit db: State, number: Int, signer: Actor) {
  grading = Grading { grade: :a, note: "", grader_id: signer.id, at: Moment.epoch() }
  change_log(edit db, number, log => log.gradings.push(grading))
}

fn is_allowed(actor: Actor, make_edit: fn(edit State)) -> Bool {
  before = sample_state()
  var after = copy before, tx = saved_state.fake_tx(actor.id, Moment.epoch(), actor.role.rank())
  make_edit(edit after)
  saved_state.run_rules(before, after, edit tx)
  tx.broken_rule is none
}

test "only a manager can set someone else's name" {
  expect is_allowed(each(sri, manager), db => db.names.put("sri", "Sri"))
  expect not is_allowed(each(budi, grader), db => db.names.put("sri", "Sri"))
}

test "a log belongs to the member who entered it" {
  expect is_allowed(sri, db => db.logs.put(9, new_log))
  expect not is_allowed(each(budi, Actor { ..sri, role: :newcomer }), db => db.logs.put(9, new_log))
  expect not is_allowed(budi, db => change_log(edit db, waiting, log => { log.grower_id = "budi" }))
}

test "only a grader grades, and never their own log" {
  number = each(waiting, graded)
  expect is_allowed(grader, db => regrade(edit db, number, grader))
  other = each(sri, budi, manager, Actor { ..sri, role: :grader })
  expect not is_allowed(other, db => regrade(edit db, number, other))
}

test "a log can't be entered with a grade" {
  expect not is_allowed(sri, db => {
    db.logs.put(9, new_log)
    regrade(edit db, 9, grader)
  })
}

test "a log keeps every grade, under the name of who gave it" {
  expect not is_allowed(grader, db => change_log(edit db, graded, log => log.gradings.clear()))
  expect not is_allowed(grader, db => change_log(edit db, graded, log => {
    log.gradings[0].grade = :d
  }))

  expect not is_allowed(grader, db => regrade(edit db, graded, manager))
}

test "a log is corrected by a grader, or by its grower until it's graded" {
  (actor, number, may) = each(
    (sri, waiting, true),
    (sri, graded, false),
    (budi, waiting, false),
    (manager, graded, false),
    (grader, graded, true),
  )

  expect may == is_allowed(actor, db => db.logs.remove(number))
  expect may
    == is_allowed(actor, db => change_log(edit db, number, log => { log.measures.length = 300 }))
}
