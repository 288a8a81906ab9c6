import random
import time
import server/scenarios
import ../share/grades { Grade }
import ../share/haulage { Haulage }
import ../share/loads { Bid }
import ../share/pattern { Counts, Pattern }
import ../share/prices { PriceList, Rates }
import ../share/timber { Measures }
import ./helpers/market { Market }
import ./helpers/village { medium_log, stop_buying }
import ./main { play }
import ./state { Buyer, PostedPrices }

test "a plan uses only buyers who still buy and aren't left out" with scenarios {
  play(() => {
    market = Market([])
    load = [LoadLog { number: none, piece: Piece { measures: medium_log, grade: :b } }]
    var choices = Choices {}
    expect names(market.grower.send(Server.plans.best(load, choices))) == ["Sumber Baru"]
    choices.left_out.push(market.sumber)
    expect names(market.grower.send(Server.plans.best(load, choices))) == ["Jati Mulya"]
    stop_buying(market.grader, market.jati, "Jati Mulya")
    expect names(market.grower.send(Server.plans.best(load, choices))) == ["Raja Kayu"]
  })
}

fn names(plan: Plan) -> List<Text> { plan.parts.map(part => part.bid.offer.buyer) }

// ## A slow model
// It tries every way to place every log, and values each part only by its buyer's card.

// The figures are few and round, so that plans often tie and logs often just break even.
fn drawn_bidder(name: Str, edit rng: random.Rng) -> Bidder {
  var records = List<Counts>()
  for _ in Grade.all {
    records.push(Counts { a: rng.below(2), b: rng.below(2), c: rng.below(3) / 2 })
  }

  (a, b) = (3_000_000 + 1_000_000 * rng.below(2), 1_000_000 + 1_000_000 * rng.below(3))
  rates = Rates { a, b, c: 1_000_000, d: 1_000_000 }
  prices = PriceList {
    small: if rng.below(2) == 0 { rates } else { none },
    medium: rates,
    large: none,
  }

  posted = PostedPrices { prices, day: time.date(Moment.epoch()), poster_id: "joko" }
  per_cubic_meter = [0, 0, 33_333, 1_000_000, 2_000_000][rng.below(5)]
  haulage = Haulage {
    per_delivery: [0, 0, 50_000, 100_000, 300_000][rng.below(5)],
    per_cubic_meter,
  }

  Bidder {
    id: name,
    buyer: Buyer {
      name,
      place: "",
      phone: "",
      haulage: if rng.below(5) > 0 { haulage } else { none },
    },
    pattern: Pattern { a: records[0], b: records[1], c: records[2], d: records[3] },
    posted: if rng.below(8) > 0 { posted } else { none },
  }
}

fn drawn_log(number: Int, edit rng: random.Rng) -> LoadLog {
  measures = if rng.below(4) > 0 { medium_log } else { Measures { diameter: 17, length: 230 } }
  LoadLog { number, piece: Piece { measures, grade: Grade.all[rng.below(4)] } }
}

fn card(bidder: Bidder, logs: [LoadLog]) -> Bid? { bidder.offer(logs.map(log => log.piece)).bid() }

// Returns the best total, and the fewest buyers that reach it.
fn best_by_trying(bidders: [Bidder], load: [LoadLog], most_buyers: Int) -> (Int, Int) {
  places = bidders.size + 1  // The last is home.
  var best = (0, 0)
  for way in 0..places.pow(load.size) {
    var sent = List.filled(places, List<LoadLog>())
    for i, log in load { sent[way / places.pow(i) % places].push(log) }
    var cards = List<Bid?>()
    for i, bidder in bidders {
      if not sent[i].is_empty() { cards.push(card(bidder, sent[i])) }
    }

    if cards.size > most_buyers or cards.has(none) { continue }
    total = cards.filter_map(it => it).sum(bid => bid.take_home())
    if (total, -cards.size) > (best.0, -best.1) { best = (total, cards.size) }
  }

  best
}

test "a plan is as good as the best of every way to place the logs, with as few buyers" {
  set_time_limit(2m)
  var rng = random.new(14), plans_by_size = [0; 4]
  for round in 0..600 {
    var bidders = List<Bidder>(), load = List<LoadLog>()
    for i in 0..round % 5 { bidders.push(drawn_bidder("Mill {i}", edit rng)) }
    for number in 0..1 + rng.below(5) { load.push(drawn_log(number, edit rng)) }
    most_buyers = [1, 2, 3, 3][rng.below(4)]
    plan = best_plan(bidders, load, most_buyers)
    expect (plan.total(), plan.parts.size) == best_by_trying(bidders, load, most_buyers)
    check_details(plan, bidders, load)
    plans_by_size[plan.parts.size] += 1
  }

  expect plans_by_size.all(count => count >= 5)
}

fn check_details(plan: Plan, bidders: [Bidder], load: [LoadLog]) {
  at_home = plan.no_estimate + plan.not_worth_hauling
  expect (plan.parts.flat_map(part => part.logs) + at_home).sorted_by(log => log.number else 0)
    == load
  expect plan.no_estimate == load.filter(log => bidders.all(it => card(it, [log]) is none))
  expect plan.best_alone?.take_home() == bidders.filter_map(it => card(it, load)?.take_home()).max()
  for part in plan.parts {
    bidder = bidders.first_where(it => it.id == part.bid.offer.buyer_id) else panic("it's listed")
    expect card(bidder, part.logs) == part.bid and part.bid.take_home() > 0

    // Keeping any one of these at home would lower the total.
    for log in part.logs {
      without = card(bidder, part.logs.filter(it => it != log)) else panic("a part has an estimate")
      expect without.take_home() < part.bid.take_home()
    }
  }
}
