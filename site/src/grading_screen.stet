// The grader's round: the logs that wait for a grade, grower by grower.
import calls
import icons { Icon }
import router
import widgets/tabs
import ../../src/grading
import ../../src/logs { ListedLog }
import ./figures { cubic_meters, dimensions }
import ./grade_mark { GradeGuide, GradeMark, GradePicker }
import ./layout { Shell }
import ./log_table { LogTable }

type Pile = waiting | graded

view GradingScreen(edit pile: Pile = :waiting) at "/grading" in Shell {
  live yard = await Server.grading.yard()
  live graded = @yard.filter(log => log.facts.grade is not none)

  <title>"Grading"</title>
  <header>
    <hgroup>
      <h1>"Grading"</h1>
      <p>"A grader can change a grade until the log's sale is recorded."</p>
    </hgroup>
    <FindLogForm/>
  </header>
  <tabs.Tabs
    id="piles"
    aria-label="Logs"
    items={Pile.all}
    selected={@pile}
    on.select={@pile = value}
  >
    view label(tab) {
      match tab {
        :waiting => "Waiting ({@yard.size - @graded.size})"
        :graded => "Graded, not sold ({@graded.size})"
      }
    }
  </tabs.Tabs>
  <tabs.Panel id="piles">
    match @pile {
      :waiting => <Queue yard={@yard}/>
      :graded => <LogTable logs={@graded} shows_growers={true} empty="No graded logs are unsold."/>
    }
  </tabs.Panel>
}

view FindLogForm() {
  fn open(number: Int) { router.push("/logs/{number}") }

  <form class="row" on.submit={open(form)}>
    <input
      name="number"
      aria-label="Log number"
      placeholder="Log number"
      inputmode="numeric"
      required
    />
    <button>"Find"</button>
  </form>
}

view Queue(yard: [ListedLog]) {
  // A log that was graded here stays in its place. Otherwise the next would slide under the
  // grader's finger, and a slip couldn't be put right at once.
  var touched = Set<Int>()
  live queue = yard.filter(log => log.facts.grade is none or @touched.has(log.facts.number))
  live growers = Map.of(@queue, log => (log.grower_id, log.grower))

  <div class="stack">
    if @queue.is_empty() {
      <div class="empty">
        <Icon name={icons.check_check}/><p>"No logs are waiting for a grade."</p>
      </div>
    } else {
      <GradeGuide/>
    }
    <div class="card-grid">
      for id, name in @growers {
        <section class="card">
          <h2>{name}</h2>
          <ul class="list">
            for log in @queue.filter(it => it.grower_id == id) key log.facts.number {
              <QueueRow log={log} on.touch={_ = @touched.add(log.facts.number)}/>
            }
          </ul>
        </section>
      }
    </div>
  </div>
}

view QueueRow(log: ListedLog, on.touch) {
  live facts = log.facts
  live decision = calls.deciding_on(@facts)

  <li>
    <div>
      <a href="/logs/{@facts.number}">"Log {@facts.number}"</a>
      <small>"{dimensions(@facts.measures)} · {cubic_meters(@facts.measures.volume())}"</small>
    </div>
    if log.may_grade {
      <GradePicker
        label="Grade log {@facts.number} as"
        chosen={@facts.grade}
        on.pick={
          on.touch()
          await Server.grading.give(@decision.seen, value, "")
        }
      />
    } else if @facts.grade is some(grade) {
      <GradeMark grade={grade}/>
    } else {
      <small class="muted">"Not yours to grade"</small>
    }
  </li>
}
