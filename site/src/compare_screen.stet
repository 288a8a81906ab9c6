// The first screen: a grower picks a load, and sees what each buyer would probably pay for it,
// and how best to split it.
import calls
import icons { Icon }
import ../../share/loads { Piece }
import ../../share/plan { Choices, LoadLog }
import ../../src/account
import ../../src/logs { ReadyLog }
import ../../src/offers
import ./figures { cubic_meters, dimensions }
import ./grade_mark { GradeMark }
import ./guessed_logs { Guess, GuessedLogs }
import ./layout { Shell }
import ./offer_list { OfferList }
import ./plan_section { PlanSection }

// These outlast the screen, so the load is still there after a look at a buyer. Keeping the logs
// that are unticked lets a newly graded one join the load by itself.
var unticked = Set<Int>()
var guesses = List<Guess>()
var choices = Choices {}

view CompareScreen() at "/" in Shell {
  live me = await Server.account.me()
  live ready = await Server.logs.ready()
  live ticked = @ready.filter(log => not @unticked.has(log.number))
  live load = @ticked.map(as_loaded)
    + @guesses.flat_map(it => List.filled(it.count, LoadLog { number: none, piece: it.piece }))
  live volume = @load.sum(log => Int(log.piece.measures.volume()))

  <title>"Compare buyers"</title>
  <header>
    <hgroup>
      <h1>"Who would really pay the most?"</h1>
      <p>"Each buyer's current prices, adjusted for how they've graded our logs before."</p>
    </hgroup>
  </header>
  if @me.logs_to_grade > 0 {
    <div class="alert warning">
      <Icon name={icons.stamp}/>
      <a href="/grading">"You have {@me.logs_to_grade.with_noun("log", "logs")} to grade."</a>
    </div>
  }
  <div class="comparison">
    <div class="card stack">
      <hgroup>
        <h2>"Your load"</h2>
        <p>"{@load.size.with_noun("log", "logs")}, {cubic_meters(@volume)}"</p>
      </hgroup>
      <LogPicker ready={@ready}/>
      <GuessedLogs guesses={edit @guesses} starts_open={@ready.is_empty()}/>
      if not @load.is_empty() { <a href="#plan">"See the best split"</a> }
    </div>
    if @load.is_empty() {
      <div class="empty">
        <Icon name={icons.scale}/>
        <p>"Put some logs in your load to see what each buyer would probably pay."</p>
      </div>
    } else {
      <Offers load={@load}/>
    }
  </div>
}

fn as_loaded(log: ReadyLog) -> LoadLog {
  LoadLog { number: log.number, piece: Piece { measures: log.measures, grade: log.grade } }
}

view LogPicker(ready: [ReadyLog]) {
  fn tick(number: Int, is_ticked: Bool) {
    if is_ticked { _ = @unticked.swap_remove(number) } else { _ = @unticked.add(number) }
  }

  if ready.is_empty() {
    <p>
      "You have no graded logs to sell. "
      <a href="/logs">"Enter your logs"</a>
      ", and they'll be here once they're graded."
    </p>
    return
  }
  <div class="picker">
    for log in ready {
      <label>
        <input
          type="checkbox"
          aria-label="Log {log.number}, grade {log.grade.letter}"
          checked={not @unticked.has(log.number)}
          on.change={tick(log.number, checked)}
        />
        <GradeMark grade={log.grade}/>
        "Log {log.number}"
        <span class="muted end">{dimensions(log.measures)}</span>
      </label>
    }
  </div>
  <div class="row">
    <button class="small" on.click={@unticked = Set()}>"Tick all"</button>
    <button class="small" on.click={@unticked = Set.of(ready.map(log => log.number))}>
      "Tick none"
    </button>
  </div>
}

view Offers(load: List<LoadLog>) {
  live latest = Server.offers.compare(load.map(log => log.piece))
  live shown = calls.keep_previous(@latest)

  <div class="stack">
    // The last load's figures stay, dimmed, until those for this one have come.
    <div class="stack offers" class.stale={@shown.is_stale} aria-busy={@latest is none}>
      if @shown.value is some(found) {
        <OfferList offers={found}/>
      } else {
        <div class="skeleton"></div>
      }
    </div>
    <PlanSection load={load} offers={@shown.value else []} choices={edit @choices}/>
  </div>
}
