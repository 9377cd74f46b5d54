#!/usr/bin/env python3
"""Runs the built program on a million customers, and checks every line that it writes.

The model here is written from README.md, with Python's unlimited integers.
"""
import filecmp
import os
import random
import subprocess
import time
from collections import Counter

CUSTOMERS = 1_000_000
MONTH, MONTH_DAYS = "2027-01", 31
MAX_UNITS = 10**12


def plan(pricing, tiers, allowance=0, minimum=0, cap=None):
    """Tiers are (up_to, millionths of a dollar), and the minimum and the cap are in cents."""
    return dict(pricing=pricing, tiers=tiers, allowance=allowance, minimum=minimum, cap=cap)


CURRENT = {
    "free": plan("graduated", [(None, 15_000)], allowance=10_000, cap=2_500),
    "team": plan("graduated", [(1000, 50_000), (10**4, 12_345), (10**5, 5000), (None, 1)], 777, 999),
    "bulk": plan("volume", [(10**4, 4000), (10**6, 2500), (None, 999)], 5000, 2000, 10**8),
    "huge": plan("graduated", [(MAX_UNITS - 1, 10**10 - 1), (None, 10**10)], 10**11 + 7),
}
PROPOSED = {
    "free": plan("graduated", [(None, 10_000)], allowance=5000, cap=2_500),
    "team": plan("volume", [(1000, 50_000), (10**4, 20_000), (None, 3333)], 1000, 999, 10**6),
    "bulk": plan("graduated", [(10**4, 3000), (None, 1250)], 0, 1500),
    "huge": plan("volume", [(10**9, 10**10), (None, 10**10 - 5000)]),
}


def dollars(cents, commas=""):
    return f"{'-' * (cents < 0)}{abs(cents) // 100:{commas}}.{abs(cents) % 100:02}"


def price_text(millionths):
    return f"{millionths // 10**6}." + f"{millionths % 10**6:06}".rstrip("0").ljust(2, "0")


def save_prices(path, plans):
    def tier_json(up_to, price):
        return f'{{"up_to": {up_to or "null"}, "price": {price_text(price)}}}'

    def plan_json(p):
        cap = "null" if p["cap"] is None else dollars(p["cap"])
        tiers = ", ".join(tier_json(*tier) for tier in p["tiers"])
        return (f'{{"pricing": "{p["pricing"]}", "allowance": {p["allowance"]}, '
                f'"minimum": {dollars(p["minimum"])}, "cap": {cap}, "tiers": [{tiers}]}}')

    with open(path, "w") as file:
        file.write('{"plans": {' + ", ".join(f'"{n}": {plan_json(p)}' for n, p in plans.items()) + "}}")


def make_customers():
    """A third of them are on a boundary or next to one, and a few have names that need quotes."""
    rng = random.Random(1)
    for number in range(CUSTOMERS):
        name = f'"Shop, ""{number}"""' if number % 50_000 == 7 else f"cus_{number:08}"
        plan_name = rng.choice(["free", "free", "free", "team", "team", "bulk", "bulk", "huge"])
        p = CURRENT[plan_name]
        days = MONTH_DAYS if rng.random() < 0.8 else rng.randint(1, MONTH_DAYS)
        if number % 3 == 0:
            boundary = rng.choice(p["tiers"])[0] or 0
            units = p["allowance"] * days // MONTH_DAYS + boundary + rng.randint(-1, 1)
        else:
            units = int(10 ** (rng.random() * (12 if plan_name == "huge" else 7))) - 1
        yield name, plan_name, min(max(units, 0), MAX_UNITS), days


def bill(p, units, days):
    """Returns the lines as (item, units, price or None, cents), with the total last."""
    free = min(units, p["allowance"] * days // MONTH_DAYS)
    lines = [("allowance", free, 0, 0)] if free else []
    billable, below = units - free, 0
    for number, (up_to, price) in enumerate(p["tiers"], 1):
        is_final = up_to is None or billable <= up_to
        if p["pricing"] == "graduated":
            count = (billable if is_final else up_to) - below
        else:
            count = billable if is_final else 0
        if count:
            lines.append((f"tier {number}", count, price, (count * price + 5000) // 10_000))
        if is_final:
            break
        below = up_to

    subtotal = sum(line[3] for line in lines)
    if subtotal < p["minimum"]:
        lines.append(("minimum", 0, None, p["minimum"] - subtotal))
    if p["cap"] is not None and subtotal > p["cap"]:
        lines.append(("cap", 0, None, p["cap"] - subtotal))
    return lines + [("total", units, None, sum(line[3] for line in lines))]


def run(*arguments):
    start = time.monotonic()
    command = [os.environ["PROGRAM"], *arguments, "--month", MONTH]
    done = subprocess.run(command, stderr=subprocess.PIPE, text=True)
    print(f"{arguments[0]} took {time.monotonic() - start:.2f} s")
    assert done.returncode == 0, done.stderr
    return done.stderr


def expect_line(file, expected):
    actual = file.readline()
    assert actual == expected + "\n", f"expected {expected!r}, but got {actual!r}"


def check_other_routes(arguments, saved, summary):
    """Printing holds the usage in memory, and a pipe is read whole. Both must match --out."""
    command = [os.environ["PROGRAM"], arguments[0], "/dev/stdin", *arguments[1:], "--month", MONTH]
    with open("usage.csv", "rb") as usage:
        for source in [dict(stdin=usage), dict(input=usage.read())]:
            usage.seek(0)
            with open("printed.csv", "wb") as printed:
                done = subprocess.run(command, stdout=printed, stderr=subprocess.PIPE, **source)
            assert (done.returncode, done.stderr.decode()) == (0, summary), done.stderr
            assert filecmp.cmp("printed.csv", saved, shallow=False)


def check_late_repeat(name):
    """The customer on line 2 comes again at the very end, when all the others could be billed."""
    with open("usage.csv", "a") as file:
        file.write(f"{name},free,1,1\n")

    message = (f"billing: usage.csv: line {CUSTOMERS + 2}: this customer is also on line 2, "
               "and their rows must be together\n")
    before = os.listdir()
    for out in [[], ["-o", "refused.csv"]]:
        command = [os.environ["PROGRAM"], "bill", "usage.csv", "current.json", "-m", MONTH, *out]
        done = subprocess.run(command, capture_output=True, text=True)
        assert (done.returncode, done.stdout, done.stderr) == (1, "", message), done.stderr
        assert sorted(os.listdir()) == sorted(before)


def main():
    customers = list(make_customers())
    save_prices("current.json", CURRENT)
    save_prices("proposed.json", PROPOSED)
    with open("usage.csv", "w") as file:
        file.write("customer,plan,units,days\n")
        file.writelines("%s,%s,%d,%d\n" % customer for customer in customers)

    run("bill", "usage.csv", "current.json", "-o", "bills.csv")
    summary = run("compare", "usage.csv", "current.json", "proposed.json", "-o", "changes.csv")

    counts, sums = Counter(), Counter()
    with open("bills.csv") as bills, open("changes.csv") as changes:
        expect_line(bills, "customer,plan,item,units,unit_price,amount")
        expect_line(changes, "customer,plan,units,current,proposed,change,outcome")
        for name, plan_name, units, days in customers:
            lines = bill(CURRENT[plan_name], units, days)
            for item, count, price, cents in lines:
                price_cell = "" if price is None else price_text(price)
                expect_line(bills, f"{name},{plan_name},{item},{count},{price_cell},{dollars(cents)}")

            now, then = lines[-1][3], bill(PROPOSED[plan_name], units, days)[-1][3]
            outcome = "gains" if then < now else "loses" if then > now else "same"
            amounts = f"{dollars(now)},{dollars(then)},{dollars(then - now)}"
            expect_line(changes, f"{name},{plan_name},{units},{amounts},{outcome}")
            counts[outcome] += 1
            sums[outcome] += abs(then - now)
            sums["now"] += now
            sums["then"] += then

        assert bills.read() == "" and changes.read() == "", "there are extra lines"

    for expected in [
        f"Gain:    {counts['gains']:,} customers, paying {dollars(sums['gains'], ',')} less in all.",
        f"Lose:    {counts['loses']:,} customers, paying {dollars(sums['loses'], ',')} more in all.",
        f"Same:    {counts['same']:,} customers",
        f"Revenue: {dollars(sums['now'], ',')} now, {dollars(sums['then'], ',')} proposed",
    ]:
        assert expected in summary, f"expected {expected!r} in {summary!r}"

    check_other_routes(["bill", "current.json"], "bills.csv", "")
    check_other_routes(["compare", "current.json", "proposed.json"], "changes.csv", summary)
    check_late_repeat(customers[0][0])


main()
