// The grader's round: the logs that wait for a grade, grower by grower.
import calls
import icons { Icon }
import router
import widgets/tabs
import ../../src/grading
import ../../src/logs { ListedLog }
import ./figures { cubic_meters, dimensions }
import ./grade_mark { GradeGuide, GradeMark, GradePicker }
import ./layout { Shell }
import ./log_table { LogTable }

type Pile = waiting | graded

view GradingScreen(edit pile: Pile = :waiting) at "/grading" in Shell {
  live yard = await Server.grading.yard()
  live graded = @yard.filter(log => log.facts.grade is not none)

  <title>"Grading"</title>
  <header>
    <hgroup>
      <h1>"Grading"</h1>
      <p>"A grader can change a grade until the log's sale is recorded."</p>
    </hgroup>
    <FindLogForm/>
  </header>
  <tabs.Tabs
    id="piles"
    aria-label="Logs"
    items={Pile.all}
    selected={@pile}
    on.select={@pile = value}
  >
    view label(tab) {
      match tab {
        :waiting => "Waiting ({@yard.size - @graded.size})"
        :graded => "Graded, not sold ({@graded.size})"
      }
    }
  </tabs.Tabs>
  <tabs.Panel id="piles">
    match @pile {
      :waiting => <Queue yard={@yard}/>
      :graded => <LogTable logs={@graded} shows_growers={true} empty="No graded logs are unsold."/>
    }
  </tabs.Panel>
}

view FindLogForm() {
  fn open(number: Int) { router.push("/logs/{number}") }

  <form class="row" on.submit={open(form)}>
    <input
      name="number"
      aria-label="Log number"
      placeholder="Log number"
      inputmode="numeric"
      required
    />
    <button>"Find"</button>
  </form>
}

// Some of one grower's logs, in the order that they joined the queue.
data Card { grower_id: Text, grower: Text, numbers: List<Int> }

// Gives a row to each waiting log that has none. Only the last card grows, so no row is pushed
// down.
fn with_arrivals(take cards: List<Card>, yard: [ListedLog]) -> List<Card> {
  placed = Set.of(cards.flat_map(card => copy card.numbers))
  arrivals = yard.filter(log => log.facts.grade is none and not placed.has(log.facts.number))
  for grower_id, grower in Map.of(arrivals, log => (log.grower_id, log.grower)) {
    if cards.last()?.grower_id != grower_id { cards.push(Card { grower_id, grower, numbers: [] }) }
    numbers = arrivals.filter(log => log.grower_id == grower_id).map(log => log.facts.number)
    cards[cards.size - 1].numbers.extend(numbers)
  }

  cards
}

view Queue(yard: [ListedLog]) {
  // A row stays for as long as the queue is open, whatever becomes of its log. Otherwise the next
  // would slide under the grader's finger, and a slip couldn't be put right at once.
  var cards = with_arrivals([], yard)
  live unsold = Map.of(yard, log => (log.facts.number, log))

  task take_in_arrivals {
    restart on yard

    @cards = with_arrivals(@cards, yard)
  }

  <div class="stack queue">
    if @cards.is_empty() {
      <div class="empty">
        <Icon name={icons.check_check}/><p>"No logs are waiting for a grade."</p>
      </div>
    } else {
      <GradeGuide/>
    }
    <div class="card-grid">
      for i, card in @cards key i {
        <section class="card">
          <h2>{card.grower}</h2>
          <ul class="list">
            for number in card.numbers {
              if @unsold.get(number) is some(log) {
                <QueueRow log={log}/>
              } else {
                <GoneRow number={number}/>
              }
            }
          </ul>
        </section>
      }
    </div>
  </div>
}

view QueueRow(log: ListedLog) {
  live facts = log.facts
  live decision = calls.deciding_on(@facts)

  <li>
    <a href="/logs/{@facts.number}">"Log {@facts.number}"</a>
    <small class="muted detail">
      "{dimensions(@facts.measures)} · {cubic_meters(@facts.measures.volume())}"
    </small>
    if log.may_grade {
      <GradePicker
        label="Grade log {@facts.number} as"
        chosen={@facts.grade}
        on.pick={await Server.grading.give(@decision.seen, value, "")}
      />
    } else if @facts.grade is some(grade) {
      <GradeMark grade={grade}/>
    } else {
      <small class="muted">"Not yours to grade"</small>
    }
  </li>
}

view GoneRow(number: Int) {
  <li>
    <span class="muted">"Log {number}"</span>
    <small class="muted detail">"Gone: it has been sold or removed."</small>
  </li>
}
