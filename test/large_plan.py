#!/usr/bin/env python3
# Has the built server plan 1,000 logs among 30 buyers, which has to take under a second, and then
# about the largest load that a request can hold.
import itertools, random, time
from helpers.served import served, today_in_java

GRADES, DIAMETERS = "abcd", {"small": range(4, 20), "medium": range(20, 30), "large": range(30, 60)}
rng = random.Random(14)


# Each buyer has bought one log of each grade and kept its grade, so they'd pay what they list.
def add_buyer(manager, grader, name):
    id = grader("buyers/add", details={"name": name, "place": "", "phone": "", "is_buying": True})
    prices = {
        size: dict(zip(GRADES, sorted(rng.sample(range(1_000_000, 9_000_000), 4), reverse=True)))
        for size in DIAMETERS
    }
    haulage = {"per_delivery": rng.randrange(5_000_000), "per_cubic_meter": rng.randrange(2_000_000)}
    grader("buyers/post_prices", id=id, change={"was": None, "now": prices})
    grader("buyers/set_haulage", id=id, change={"was": None, "now": haulage})
    measures, logs = {"diameter": 25, "length": 204}, []
    for number, grade in zip(manager("logs/add", measures=measures, count=4), GRADES):
        seen = {"number": number, "measures": measures, "grade": None}
        grader("grading/give", seen=seen, grade=grade, note="")
        sighting = {"measures": measures, "latest": grade, "point": 1}
        logs.append({"number": number, "seen": sighting, "ours": grade, "theirs": grade})
    manager("selling/record", logs=logs, terms={"buyer_id": id, "day": today_in_java(), "paid": None})
    return prices, haulage


def any_log(number):
    measures = {"diameter": rng.randrange(4, 60), "length": rng.randrange(100, 400)}
    return {"number": number, "piece": {"measures": measures, "grade": rng.choice(GRADES)}}


def gain(prices, haulage, piece):
    diameter, length = piece["measures"]["diameter"], piece["measures"]["length"]
    liters = (7854 * diameter * diameter * length + 5_000_000) // 10_000_000
    size = next(size for size, diameters in DIAMETERS.items() if diameter in diameters)
    return prices[size][piece["grade"]] * liters // 1000 - haulage["per_cubic_meter"] * liters // 1000


def best_total(buyers, load):
    outlets = [(it[1]["per_delivery"], [gain(*it, log["piece"]) for log in load]) for it in buyers]
    teams = [team for size in (1, 2, 3) for team in itertools.combinations(outlets, size)]
    at_home = [0] * len(load)
    return max(
        sum(map(max, at_home, *(gains for _, gains in team))) - sum(fee for fee, _ in team) for team in teams
    )


# Returns the plan's total, and the quickest of three tries, since other tests share the machine.
def plan(manager, load):
    times = []
    for _ in range(3):
        start = time.monotonic()
        found = manager("plans/best", load=load, choices={"most_buyers": 3, "left_out": []})
        times.append(time.monotonic() - start)
    placed = [log for part in found["parts"] for log in part["logs"]]
    placed += found["no_estimate"] + found["not_worth_hauling"]
    assert sorted(placed, key=lambda log: log["number"]) == load
    print(f"{len(load)} logs: {len(found['parts'])} parts in {min(times):.3f} s")
    return sum(it["bid"]["probable"] - it["bid"]["offer"]["haulage"] for it in found["parts"]), min(times)


with served() as (manager, grader):
    buyers = [add_buyer(manager, grader, f"Mill {i}") for i in range(30)]
    load = [any_log(number) for number in range(1, 1_001)]
    total, seconds = plan(manager, load)
    assert total == best_total(buyers, load) and seconds < 1
    plan(manager, [any_log(number) for number in range(1, 25_001)])
