// The best split of the load, and the grower's choices about it.
import calls
import ../../share/loads { Offer }
import ../../share/plan { BuyerLimit, Choices, LoadLog, Part, Plan }
import ../../src/plans
import ./bid_card { Cautions, TakeHome }
import ./figures { cubic_meters, rupiah }
import ./log_groups { LogGroups }
import ./plan_link { sale_link }

// `offers` has every buyer who still buys.
pub view PlanSection(load: List<LoadLog>, offers: [Offer], edit choices: Choices) {
  live latest = Server.plans.best(load, @choices)
  live shown = calls.keep_previous(@latest)

  <div id="plan" role="region" class="stack plan" aria-label="The best split">
    <hgroup>
      <h2>"The best split"</h2>
      <p>"Which logs to send where, to take home the most."</p>
    </hgroup>
    <PlanChoices offers={offers} choices={edit @choices}/>
    if @latest.failure is some(error) {
      <p class="alert warning">"This load couldn't be planned. {error.message}"</p>
    } else {
      <div class="stack" class.stale={@shown.is_stale} aria-busy={@latest is none}>
        if @shown.value is some(found) {
          <Split plan={found}/>
        } else {
          <div class="skeleton"></div>
        }
      </div>
    }
  </div>
}

const limits: List<BuyerLimit> = [1, 2, 3]

view PlanChoices(offers: [Offer], edit choices: Choices) {
  live left_out_count = offers.count(offer => @choices.left_out.has(offer.buyer_id))

  fn allow(id: Str, is_allowed: Bool) {
    @choices.left_out.retain(other => other != id)
    if not is_allowed { @choices.left_out.push(id) }
  }

  <div class="row">
    "At most"
    <div class="segmented">
      for limit in limits {
        <button
          aria-label="At most {limit.with_noun("buyer", "buyers")}"
          aria-pressed={@choices.most_buyers == limit}
          on.click={@choices.most_buyers = limit}
        >
          {limit.with_noun("buyer", "buyers")}
        </button>
      }
    </div>
  </div>
  <details>
    <summary>"Buyers to use: {offers.size - @left_out_count} of {offers.size}"</summary>
    <div class="scrolls usable">
      for offer in offers {
        <label>
          <input
            type="checkbox"
            aria-label="Use {offer.buyer}"
            checked={not @choices.left_out.has(offer.buyer_id)}
            on.change={allow(offer.buyer_id, checked)}
          />
          {offer.buyer}
        </label>
      }
    </div>
  </details>
}

view Split(plan: Plan) {
  <div class="end-grain outcome" role="status">
    if plan.parts.is_empty() { <p>"Everything stays at home."</p> }
    <p>"Total take-home " <strong>{rupiah(plan.total())}</strong></p>
    if plan.best_alone is some(alone) and plan.total() > alone.take_home() {
      <p>
        "That's {rupiah(plan.total() - alone.take_home())} more than {alone.offer.buyer} alone."
      </p>
    }
  </div>
  for part in plan.parts.sorted_by(it => -it.bid.take_home()) key part.bid.offer.buyer_id {
    <PartCard part={part}/>
  }
  if not plan.no_estimate.is_empty() or not plan.not_worth_hauling.is_empty() {
    <div class="card stack at-home">
      <h3>"Staying at home"</h3>
      <ul class="list scrolls">
        <LogGroups logs={plan.no_estimate} reason="No buyer who may be used has an estimate."/>
        <LogGroups logs={plan.not_worth_hauling} reason="Not worth hauling in this plan."/>
      </ul>
    </div>
  }
}

view PartCard(part: Part) {
  live offer = part.bid.offer
  live volume = part.logs.sum(log => Int(log.piece.measures.volume()))
  live numbers = part.logs.filter_map(log => log.number)

  <div role="group" class="card stack part" aria-label="Part for {@offer.buyer}">
    <div class="top">
      <hgroup>
        <h3>"To {@offer.buyer}"</h3>
        <p>"{part.logs.size.with_noun("log", "logs")}, {cubic_meters(@volume)}"</p>
      </hgroup>
      <p><small class="muted">"probably "</small><strong>{rupiah(part.bid.probable)}</strong></p>
    </div>
    <ul class="list scrolls"><LogGroups logs={part.logs}/></ul>
    <TakeHome bid={part.bid}/>
    <Cautions offer={@offer}/>
    if not @numbers.is_empty() {
      <a class="button small" href={sale_link(@offer.buyer_id, @numbers)}>
        "Record this sale to {@offer.buyer}"
      </a>
    }
  </div>
}
