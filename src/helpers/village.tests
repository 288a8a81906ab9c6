// Sets up logs, buyers and sales by calling the server. Most scenes begin with `Village()`.
import calls { Edit, Seen }
import time
import server/scenarios { TestClient, wait }
import ../../share/grades { Grade, HistoryPoint }
import ../../share/haulage { DeliveryCost, Haulage, VolumeCost }
import ../../share/loads { Outlook, Piece }
import ../../share/pattern { Pattern }
import ../../share/prices { Amount, PriceList, Rates }
import ../../share/timber { Measures }
import ../buyers { Details }
import ../corrections
import ../grading
import ../logs { LogFacts }
import ../offers
import ../receipts { Receipt }
import ../sales { Verdict }
import ../selling { LogToSell, Sighting, Terms }
import ./accounts { member }

// A grower, a grader and a buyer, which is the least that a sale takes.
pub data Village { grower: TestClient, grader: TestClient, buyer_id: Text }

pub fn Village.new() -> Village {
  grader = member("joko", :grader)
  Village { grower: member("sri"), buyer_id: add_buyer(grader, "Jati Mulya", usual_prices), grader }
}

// Log 1 is graded A on the first of March and C on the third, which is now.
pub fn regraded_village() -> Village {
  village = Village()
  number = village.graded_log(:a)
  wait(48h)
  give_grade(village.grader, number, :c)
  village
}

// ## Logs

// This comes to 0.100 m³, which keeps sums easy to check by hand.
pub const medium_log = Measures { diameter: 25, length: 204 }

pub const large_log = Measures { diameter: 35, length: 204 }

pub fn Village.graded_log(self, grade: Grade, measures: Measures = medium_log) -> Int {
  number = @grower.send(Server.logs.add(measures, 1))[0]
  give_grade(@grader, number, grade)
  number
}

pub fn give_grade(grader: TestClient, number: Int, grade: Grade, note: Str = "") {
  grader.send(Server.grading.give(seen_log(grader, number), grade, note))
}

pub fn seen_log(client: TestClient, number: Int) -> Seen<LogFacts> {
  Seen.of(client.send(Server.logs.one(number)).log.facts)
}

// ## Buyers

pub const usual_prices = medium_prices(4_000, 3_000, 2_000, 1_000)

// A list for medium logs only, in thousands of rupiah.
pub fn medium_prices(a: Int, b: Int, c: Int, d: Int) -> PriceList {
  medium = Rates { a: a * 1_000, b: b * 1_000, c: c * 1_000, d: d * 1_000 }
  PriceList { small: none, medium, large: none }
}

pub fn named(name: Str) -> Details { Details { name, place: "", phone: "" } }

pub fn add_buyer(office: TestClient, name: Str, prices: PriceList) -> Text {
  id = office.send(Server.buyers.add(named(name)))
  set_prices(office, id, prices)
  id
}

pub fn set_prices(office: TestClient, id: Str, prices: PriceList) {
  current = office.send(Server.buyers.one(id)).current?.prices
  _ = office.send(Server.buyers.post_prices(id, Edit.of(current, some(prices))))
}

pub fn enter_haulage(office: TestClient, id: Str, delivery: DeliveryCost, cubic_meter: VolumeCost) {
  current = office.send(Server.buyers.one(id)).haulage
  entered = Haulage { per_delivery: delivery, per_cubic_meter: cubic_meter }
  _ = office.send(Server.buyers.set_haulage(id, Edit.of(current, some(entered))))
}

pub fn stop_buying(office: TestClient, id: Str, name: Str) {
  closing = Edit.of(named(name), Details { ..named(name), is_buying: false })
  _ = office.send(Server.buyers.update(id, closing))
}

pub fn Village.learned(self) -> Pattern { @grower.send(Server.buyers.one(@buyer_id)).pattern }

// What the only buyer would pay for one log.
pub fn Village.outlook_for(self, grade: Grade) -> Outlook {
  @grower.send(Server.offers.compare([Piece { measures: medium_log, grade }]))[0].outlook
}

// ## Sales

// Sells a new log for each pair, which is our grade and then the buyer's.
pub fn Village.sell(self, pairs: [(Grade, Grade)], paid: Amount? = none) -> Text {
  to_sell = pairs.map(((ours, theirs)) => @log_to_sell(ours, theirs))
  @grower.send(Server.selling.record(to_sell, Terms { ..@terms(), paid }))
}

// Enters and grades a log, and returns what to send in order to sell it.
pub fn Village.log_to_sell(
  self,
  ours: Grade,
  theirs: Grade,
  measures: Measures = medium_log,
) -> LogToSell {
  sold_as(@graded_log(ours, measures), ours, theirs, measures)
}

// A scene starts on the first of March.
pub fn Village.terms(self, day_of_march: Int = 1) -> Terms {
  day = time.Date.of(2027, 3, day_of_march) else panic("March has that day")
  Terms { buyer_id: @buyer_id, day, paid: none }
}

// This is for a log that has been graded just once.
pub fn sold_as(
  number: Int,
  ours: Grade,
  theirs: Grade,
  measures: Measures = medium_log,
) -> LogToSell {
  LogToSell { number, seen: Sighting { measures, latest: ours, point: 1 }, ours, theirs }
}

pub fn a_as_b(number: Int) -> LogToSell { sold_as(number, :a, :b) }

// The same log, from a grower who saw that point in its history, and that grade there.
pub fn seen_at(log: LogToSell, point: HistoryPoint, latest: Grade) -> LogToSell {
  LogToSell { ..log, seen: Sighting { ..log.seen, latest, point } }
}

// A sold log, as a correction has it.
pub fn verdict_on(
  number: Int,
  ours: Grade,
  theirs: Grade,
  measures: Measures = medium_log,
) -> Verdict {
  Verdict { number, measures, ours, theirs }
}

pub fn seen_sale(client: TestClient, id: Str) -> Seen<Receipt> {
  Seen.of(client.send(Server.receipts.one(id)))
}

// ## Behind a screen's back

// Everything that can happen to an unsold log while someone has it on their screen.
pub type Change = graded(Grade) | remeasured(Measures) | removed | sold | sold_and_canceled

pub fn Village.befall(self, number: Int, change: Change) {
  seen = seen_log(@grader, number)
  match change {
    :graded(grade) => give_grade(@grader, number, grade)
    :remeasured(measures) => {
      _ = @grader.send(Server.logs.remeasure(number, Edit.of(seen.value.measures, measures)))
    }
    :removed => @grader.send(Server.logs.remove(seen))
    :sold | :sold_and_canceled => {
      if seen.value.grade is none { give_grade(@grader, number, :a) }
      latest = seen.value.grade else :a
      given = @grower.send(Server.logs.one(number)).grades_newest_first
      point = HistoryPoint.of(given.size) else panic("it's graded")
      log = seen_at(sold_as(number, latest, :b, seen.value.measures), point, latest)
      id = @grower.send(Server.selling.record([log], @terms()))
      if change is :sold_and_canceled {
        wait(1s)  // An open screen then sees it sold.
        @grower.send(Server.corrections.cancel(seen_sale(@grower, id)))
      }
    }
  }
}
