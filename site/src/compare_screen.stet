// The first screen: a grower picks a load, and sees what each buyer would probably pay for it.
import calls
import icons { Icon }
import ../../share/loads { Piece }
import ../../src/logs { ReadyLog }
import ../../src/offers
import ./figures { cubic_meters, dimensions }
import ./grade_mark { GradeMark }
import ./layout { Shell }
import ./offer_list { OfferList }

view CompareScreen() at "/" in Shell {
  live ready = await Server.logs.ready()

  // Keeping those that are left out lets a newly graded log join the load by itself.
  var left_out = Set<Int>()
  live load = @ready
    .filter(log => not @left_out.has(log.number))
    .map(log => Piece { measures: log.measures, grade: log.grade })
  live volume = @load.sum(piece => Int(piece.measures.volume()))

  <title>"Compare buyers"</title>
  <hgroup>
    <h1>"Who would really pay the most?"</h1>
    <p>"Each buyer's current prices, adjusted for how they've graded our logs before."</p>
  </hgroup>
  <div class="comparison">
    <div class="card stack stays-in-view">
      <hgroup>
        <h2>"Your load"</h2>
        <p>"{@load.size.with_noun("log", "logs")}, {cubic_meters(@volume)}"</p>
      </hgroup>
      <LogPicker ready={@ready} left_out={edit @left_out}/>
    </div>
    if @load.is_empty() {
      <div class="empty">
        <Icon name={icons.scale}/>
        <p>"Put some logs in your load to see what each buyer would probably pay."</p>
      </div>
    } else {
      <Offers load={@load}/>
    }
  </div>
}

view LogPicker(ready: [ReadyLog], edit left_out: Set<Int>) {
  fn include(number: Int, is_included: Bool) {
    if is_included { _ = @left_out.swap_remove(number) } else { _ = @left_out.add(number) }
  }

  if ready.is_empty() {
    <p>
      "You have no graded logs to sell. "
      <a href="/logs">"Enter your logs"</a>
      ", and they'll be here once they're graded."
    </p>
    return
  }
  <div class="picker">
    for log in ready {
      <label>
        <input
          type="checkbox"
          aria-label="Log {log.number}, grade {log.grade.letter}"
          checked={not @left_out.has(log.number)}
          on.change={include(log.number, checked)}
        />
        <GradeMark grade={log.grade}/>
        "Log {log.number}"
        <span class="muted end">{dimensions(log.measures)}</span>
      </label>
    }
  </div>
  <div class="row">
    <button class="small" on.click={@left_out = Set()}>"Tick all"</button>
    <button class="small" on.click={@left_out = Set.of(ready.map(log => log.number))}>
      "Tick none"
    </button>
  </div>
}

view Offers(load: List<Piece>) {
  live latest = Server.offers.compare(load)
  live shown = calls.keep_previous(@latest)

  // The last load's figures stay, dimmed, until those for this one have come.
  <div class="stack" class.stale={@shown.is_stale} aria-busy={@latest is none}>
    if @shown.value is some(found) {
      <OfferList offers={found}/>
    } else {
      <div class="skeleton"></div>
    }
  </div>
}
