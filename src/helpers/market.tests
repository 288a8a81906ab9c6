// Three buyers who each do best by a different grade, for the tests of haulage and of plans.
import server/scenarios { TestClient }
import ../../share/grades { Grade }
import ./accounts { member }
import ./village { Village, add_buyer, enter_haulage, medium_prices }

pub const usual_load: List<Grade> = [:a, :a, :a, :a, :b, :b, :b, :c, :c]

pub data Market { grower: TestClient, grader: TestClient, jati: Text, raja: Text, sumber: Text }

// The load's logs are numbered from 1, and each is 0.100 m³. For an A, a B and a C log, Jati Mulya
// would probably pay 400, 300 and 200 thousand, and Raja Kayu 470, 250 and 150. Sumber Baru would
// pay 340 for a B, and has bought no other grade.
pub fn Market.new(load: [Grade] = usual_load) -> Market {
  village = Village()
  for grade in load { _ = village.graded_log(grade) }
  Village { grower, grader, buyer_id } = copy village
  raja = add_buyer(grader, "Raja Kayu", medium_prices(5_000, 3_500, 1_500, 1_000))
  sumber = add_buyer(grader, "Sumber Baru", medium_prices(4_200, 3_400, 2_000, 1_000))
  sell(village, buyer_id, [(10, :a, :a), (10, :b, :b), (10, :c, :c)])
  sell(village, raja, [(8, :a, :a), (2, :a, :b), (5, :b, :b), (5, :b, :c), (10, :c, :c)])

  // This is a neighbor's sale, so that canceling it adds no logs to the load.
  sell(Village { ..village, grower: member("budi") }, sumber, [(2, :b, :b)])
  enter_haulage(grader, buyer_id, 50_000, 0)
  enter_haulage(grader, raja, 100_000, 200_000)
  enter_haulage(grader, sumber, 0, 0)
  Market { grower, grader, jati: buyer_id, raja, sumber }
}

// Each lot is a number of logs, our grade and the buyer's.
fn sell(village: Village, buyer_id: Str, lots: [(Int, Grade, Grade)]) {
  pairs = lots.flat_map(((count, ours, theirs)) => List.filled(count, (ours, theirs)))
  _ = Village { ..village, buyer_id }.sell(pairs)
}
