import calls { Edit }
import server/access_test { Customer }
import server/scenarios { Reply, TestClient, anonymous, wait }
import server/two_worlds
import ../share/loads { Piece }
import ../share/plan { Choices, LoadLog }
import ../share/timber { Measures }
import ./corrections
import ./grading
import ./helpers/accounts { invited, joined, member, signed_in }
import ./helpers/village {
  Village, a_as_b, add_buyer, medium_log, seen_log, seen_sale, sold_as, usual_prices, verdict_on,
}
import ./logs
import ./main { play }
import ./offers
import ./payments
import ./people
import ./plans
import ./sales { Correction }
import ./selling { LogToSell, Terms }

// This fails if a grower can see or change what's another's, or if anyone can use what isn't for
// their role. It finds each export by itself.
test "each route keeps users apart" with scenarios {
  set_time_limit(5m)
  access_test.run(play, set_up_users, [
    :shared("/_calls/account/join"),
    :shared("/_calls/reset/*"),
    :shared(buyer_reports),
    :shared("/_calls/offers/compare"),
    :shared("/_calls/plans/best"),
  ])
}

// The test above lets a `:shared` route send anything. Those below play a scene twice, changing
// only a secret, and fail if any route then sends an outsider something different.
test "only a manager can tell what a member's email address is" with scenarios {
  set_time_limit(5m)
  two_worlds.run(play, worlds => {
    (admin, (bo, _)) = (signed_in("admin"), invited("bo"))
    _ = worlds.secretly_either(
      owner: admin,
      outsiders: [bo, anonymous()],
      () => admin.post_call(Server.people.invite("Ann", "ann@example.com", :grower)),
      () => admin.post_call(Server.people.invite("Ann", "amy@example.com", :grower)),
    )
  })
}

test "nobody else can tell what a grower was paid" with scenarios {
  set_time_limit(5m)
  two_worlds.run(play, worlds => {
    village = Village()
    to_sell = [a_as_b(village.graded_log(:a))]
    outsiders = [member("budi"), village.grader, signed_in("admin")]
    _ = worlds.secretly_either(
      owner: village.grower,
      outsiders: outsiders,
      () => village.grower.post_call(Server.selling.record(to_sell, Terms {
        ..village.terms(),
        paid: 290_000,
      })),
      () => village.grower.post_call(Server.selling.record(to_sell, village.terms())),
    )
    for outsider in outsiders { ask_for_estimate(outsider) }
    for outsider in outsiders { ask_what_was_paid(outsider, village) }
  })
}

test "another grower can't tell what grade a log was given" with scenarios {
  set_time_limit(5m)
  two_worlds.run(play, worlds => {
    village = Village()
    seen = seen_log(village.grader, village.grower.send(Server.logs.add(medium_log, 1))[0])
    _ = worlds.secretly_either(
      owner: village.grower,
      outsiders: [member("budi")],
      () => village.grader.post_call(Server.grading.give(seen, :a, "")),
      () => village.grader.post_call(Server.grading.give(seen, :d, "Hollow")),
    )
  })
}

// Both sales add the same to the buyer's pattern, which is meant for everyone.
test "a grader or another grower can't tell a sale's day, or which log was downgraded"
    with scenarios {
  set_time_limit(5m)
  two_worlds.run(play, worlds => {
    village = Village()
    (first, second) = (village.graded_log(:a), village.graded_log(:a))
    outsiders = [member("budi"), village.grader]
    wait(24h)
    _ = worlds.secretly_either(
      owner: village.grower,
      outsiders: outsiders,
      () => village.grower.post_call(
        Server.selling.record([a_as_b(first), a_as_a(second)], village.terms(1))
      ),
      () => village.grower.post_call(
        Server.selling.record([a_as_a(first), a_as_b(second)], village.terms(2))
      ),
    )
    for outsider in outsiders { ask_for_estimate(outsider) }
    for outsider in outsiders { ask_what_was_paid(outsider, village) }
  })
}

test "another grower can't tell who sold a log, or how large it was" with scenarios {
  set_time_limit(5m)
  two_worlds.run(play, worlds => {
    village = Village()
    (budi, neighbor) = (member("budi"), Village { ..village, grower: member("tari") })
    sris = [a_as_b(village.graded_log(:a))]
    taris = [neighbor.log_to_sell(:a, :b, Measures { diameter: 28, length: 300 })]
    _ = worlds.secretly_either(
      owner: village.grower,
      outsiders: [budi],
      () => village.grower.post_call(Server.selling.record(sris, village.terms())),
      () => neighbor.grower.post_call(Server.selling.record(taris, village.terms())),
    )
    ask_for_estimate(budi)
    ask_what_was_paid(budi, village)
  })
}

test "a grader or another grower can't tell what was in a canceled sale" with scenarios {
  set_time_limit(5m)
  two_worlds.run(play, worlds => {
    village = Village()
    number = village.graded_log(:a)
    outsiders = [member("budi"), village.grader]
    _ = worlds.secretly_either(
      owner: village.grower,
      outsiders: outsiders,
      () => sell_and_cancel(village, a_as_a(number)),
      () => sell_and_cancel(village, a_as_b(number)),
    )
    for outsider in outsiders { expect try_for_estimate(outsider) == (200, 200) }
  })
}

test "a newcomer can't tell that anything has been sold" with scenarios {
  set_time_limit(5m)
  two_worlds.run(play, worlds => {
    village = Village()
    to_sell = [a_as_b(village.graded_log(:a))]
    outsiders = [joined("wagiman"), anonymous()]
    _ = worlds.secretly(
      owner: village.grower,
      outsiders: outsiders,
      () => village.grower.post_call(Server.selling.record(to_sell, village.terms())),
    )
    expect try_for_estimate(outsiders[0]) == (403, 403)
    expect try_for_estimate(outsiders[1]) == (401, 401)
  })
}

// This load gets an estimate, which few of those that two_worlds makes up would.
fn ask_for_estimate(client: TestClient) {
  piece = Piece { measures: medium_log, grade: :a }
  expect client.send(Server.offers.compare([piece]))[0].outlook is :estimate(_)
  plan = client.send(Server.plans.best([LoadLog { number: 1, piece }], Choices {}))
  expect plan.parts.size == 1
}

// The same for someone who may get no estimate, or be refused. It returns the two statuses.
fn try_for_estimate(client: TestClient) -> (Int, Int) {
  piece = Piece { measures: medium_log, grade: :a }
  compared = client.post_call(Server.offers.compare([piece]))
  planned = client.post_call(Server.plans.best([LoadLog { number: 1, piece }], Choices {}))
  (compared.status(), planned.status())
}

fn ask_what_was_paid(client: TestClient, village: Village) {
  expect client.send(Server.payments.by_buyer(village.buyer_id)).totals.sale_count == 0
}

fn sell_and_cancel(village: Village, log: LogToSell) -> Reply {
  id = village.grower.send(Server.selling.record([log], village.terms()))
  village.grower.post_call(Server.corrections.cancel(seen_sale(village.grower, id)))
}

fn a_as_a(number: Int) -> LogToSell { sold_as(number, :a, :a) }

const buyer_reports = "/_calls/buyers/list /_calls/buyers/one"

// What a newcomer may use comes after `except`, so that a route that's added later is refused too.
const only_for_members = """
  /_calls/* except /_calls/account/* /_calls/reset/* /_calls/session /_calls/sign_out
  """

// This is called for each of two growers, on one server.
fn set_up_users(name: Str) -> Customer {
  (grower, grader, manager) = (member(name), member("grader-{name}", :grader), signed_in("admin"))
  (newcomer, signed_out) = (joined("new-{name}"), member("old-{name}"))
  expect signed_out.post("/_calls/sign_out", "").status() == 204
  (leaver, leaver_id) = invited("left-{name}", :manager)
  buyer_id = add_buyer(grader, "Mill of {name}", usual_prices)
  village = Village { grower, grader, buyer_id }
  to_sell = [a_as_b(village.graded_log(:a))]
  sale_id = grower.send(Server.selling.record(to_sell, village.terms()))
  unpaid = Correction { verdicts: [verdict_on(to_sell[0].number, :a, :b)], paid: none }
  paying = Edit.of(unpaid, Correction { ..unpaid, paid: 290_000 })
  _ = grower.send(Server.corrections.correct(sale_id, paying))
  number = grower.send(Server.logs.add(medium_log, 2))[0]
  _ = grower.send(Server.logs.remeasure(number, Edit.of(medium_log, medium_log)))
  Customer {
    people: [grower],
    staff: [copy manager, copy grader],
    staff_only: [
      "/_calls/people/*",
      "/_calls/grading/*",
      "/_calls/buyers/* except {buyer_reports}",
    ],
    refused: [
      (signed_out, "/_calls/account/me"),
      (newcomer, only_for_members),
      (grader, "/_calls/people/*"),
    ],
    leavers: [(leaver, manager.new_call(Server.people.set_disabled(leaver_id, true)))],
  }
}
