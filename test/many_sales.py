#!/usr/bin/env python3
# Has the built server sum up 2,000 sales to one buyer, each with about the largest payment, which
# has to take under a second. Another number of sales can be given, in hundreds.
import sys, time
from helpers.served import served, today_in_java

HUNDREDS = int(sys.argv[1]) if len(sys.argv) > 1 else 20
MEASURES, DUE = {"diameter": 150, "length": 2_000}, 17_671_500_000


def add_buyer(grader):
    id = grader("buyers/add", details={"name": "Mill", "place": "", "phone": "", "is_buying": True})
    prices = {"small": None, "medium": None, "large": dict.fromkeys("abcd", 500_000_000)}
    grader("buyers/post_prices", id=id, change={"was": None, "now": prices})
    return id


# Returns the sale's id and its payment.
def sell(manager, grader, buyer_id, number):
    grader("grading/give", seen={"number": number, "measures": MEASURES, "grade": None}, grade="a", note="")
    log = {"number": number, "seen": {"measures": MEASURES, "latest": "a", "point": 1}, "ours": "a", "theirs": "b"}
    terms = {"buyer_id": buyer_id, "day": today_in_java(), "paid": 10**12 - number * number}
    return manager("selling/record", logs=[log], terms=terms), terms["paid"]


with served() as (manager, grader):
    buyer_id, sales, times = add_buyer(grader), [], []
    for _ in range(HUNDREDS):
        sales += [sell(manager, grader, buyer_id, it) for it in manager("logs/add", measures=MEASURES, count=100)]

    # The quickest try counts, since other tests share the machine.
    for _ in range(3):
        start = time.monotonic()
        record = manager("payments/by_buyer", id=buyer_id)
        times.append(time.monotonic() - start)
    print(f"{len(sales)} sales in {min(times):.3f} s")
    assert [(it["id"], it["paid"]) for it in record["latest"]] == sales[::-1][:5]
    totals = {"sale_count": len(sales), "paid": sum(paid for _, paid in sales), "due": DUE * len(sales)}
    totals |= {"without_due": 0, "without_payment": 0}
    assert record["totals"] == totals and min(times) < 1, record["totals"]
