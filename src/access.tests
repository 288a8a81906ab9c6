import calls { Edit }
import server/access_test { Customer }
import server/scenarios { anonymous }
import server/two_worlds
import ./account { joined, signed_in }
import ./buyers { add_buyer, usual_prices }
import ./corrections { Correction }
import ./grading { seen_log }
import ./logs { medium_log }
import ./main { play }
import ./people { invited, member }
import ./sales { Terms, Village, a_as_b }

// This fails if a grower can see or change what's another's, or if anyone can use what isn't for
// their role. It finds each export by itself.
test "each route keeps users apart" with scenarios {
  set_time_limit(5m)
  access_test.run(play, set_up_users, [
    :shared("/_calls/account/join"),
    :shared("/_calls/reset/*"),
    :shared(buyer_reports),
    :shared("/_calls/offers/compare"),
  ])
}

// The test above lets a `:shared` route send anything. Those below play a scene twice, changing
// only a secret, and fail if any route then sends an outsider something different.
test "only a manager can tell what a member's email address is" with scenarios {
  set_time_limit(5m)
  two_worlds.run(play, worlds => {
    (admin, (bo, _)) = (signed_in("admin"), invited("bo"))
    _ = worlds.secretly_either(
      owner: admin,
      outsiders: [bo, anonymous()],
      () => admin.post_call(Server.people.invite("Ann", "ann@example.com", :grower)),
      () => admin.post_call(Server.people.invite("Ann", "amy@example.com", :grower)),
    )
  })
}

test "nobody else can tell what a grower was paid" with scenarios {
  set_time_limit(5m)
  two_worlds.run(play, worlds => {
    village = Village()
    verdicts = [a_as_b(village.graded_log(:a))]
    _ = worlds.secretly_either(
      owner: village.grower,
      outsiders: [member("budi"), village.grader, signed_in("admin")],
      () => village.grower.post_call(Server.sales.record(verdicts, Terms {
        ..village.terms(),
        paid: 290_000,
      })),
      () => village.grower.post_call(Server.sales.record(verdicts, village.terms())),
    )
  })
}

test "another grower can't tell what grade a log was given" with scenarios {
  set_time_limit(5m)
  two_worlds.run(play, worlds => {
    village = Village()
    seen = seen_log(village.grader, village.grower.send(Server.logs.add(medium_log, 1))[0])
    _ = worlds.secretly_either(
      owner: village.grower,
      outsiders: [member("budi")],
      () => village.grader.post_call(Server.grading.give(seen, :a, "")),
      () => village.grader.post_call(Server.grading.give(seen, :d, "Hollow")),
    )
  })
}

const buyer_reports = "/_calls/buyers/list /_calls/buyers/one"

// What a newcomer may use comes after `except`, so that a route that's added later is refused too.
const only_for_members = """
  /_calls/* except /_calls/account/* /_calls/reset/* /_calls/session /_calls/sign_out
  """

// This is called for each of two growers, on one server.
fn set_up_users(name: Str) -> Customer {
  (grower, grader, manager) = (member(name), member("grader-{name}", :grader), signed_in("admin"))
  (newcomer, signed_out) = (joined("new-{name}"), member("old-{name}"))
  expect signed_out.post("/_calls/sign_out", "").status() == 204
  (leaver, leaver_id) = invited("left-{name}", :manager)
  buyer_id = add_buyer(grader, "Mill of {name}", usual_prices)
  village = Village { grower, grader, buyer_id }
  verdicts = [a_as_b(village.graded_log(:a))]
  sale_id = grower.send(Server.sales.record(verdicts, village.terms()))
  paying = Edit.of(Correction { verdicts, paid: none }, Correction { verdicts, paid: 290_000 })
  _ = grower.send(Server.corrections.correct(sale_id, paying))
  number = grower.send(Server.logs.add(medium_log, 2))[0]
  _ = grower.send(Server.logs.remeasure(number, Edit.of(medium_log, medium_log)))
  Customer {
    people: [grower],
    staff: [copy manager, copy grader],
    staff_only: [
      "/_calls/people/*",
      "/_calls/grading/*",
      "/_calls/buyers/* except {buyer_reports}",
    ],
    refused: [
      (signed_out, "/_calls/account/me"),
      (newcomer, only_for_members),
      (grader, "/_calls/people/*"),
    ],
    leavers: [(leaver, manager.new_call(Server.people.set_disabled(leaver_id, true)))],
  }
}
