#!/usr/bin/env python3
"""Runs the built program on a million customers, and checks every line that it writes.

The model here is written from README.md, with Python's unlimited integers.
"""
import filecmp
import os
import random
import subprocess
import time
from collections import Counter

CUSTOMERS = 1_000_000
MONTH, MONTH_DAYS = "2027-01", 31
MAX_UNITS = 10**12


def plan(pricing, tiers, allowance=0, minimum=0, cap=None):
    """Tiers are (up_to, millionths of a dollar), and the minimum and the cap are in cents."""
    return dict(pricing=pricing, tiers=tiers, allowance=allowance, minimum=minimum, cap=cap)


CURRENT = {
    "free": plan("graduated", [(None, 15_000)], allowance=10_000, cap=2_500),
    "team": plan("graduated", [(1000, 50_000), (10**4, 12_345), (10**5, 5000), (None, 1)], 777, 999),
    "bulk": plan("volume", [(10**4, 4000), (10**6, 2500), (None, 999)], 5000, 2000, 10**8),
    "huge": plan("graduated", [(MAX_UNITS - 1, 10**10 - 1), (None, 10**10)], 10**11 + 7),
}
PROPOSED = {
    "free": plan("graduated", [(None, 10_000)], allowance=5000, cap=2_500),
    "team": plan("volume", [(1000, 50_000), (10**4, 20_000), (None, 3333)], 1000, 999, 10**6),
    "bulk": plan("graduated", [(10**4, 3000), (None, 1250)], 0, 1500),
    "huge": plan("volume", [(10**9, 10**10), (None, 10**10 - 5000)]),
}
CURRENT_WAIVE_UNDER, PROPOSED_WAIVE_UNDER = 50, 1200  # in cents


def dollars(cents, commas=""):
    return f"{'-' * (cents < 0)}{abs(cents) // 100:{commas}}.{abs(cents) % 100:02}"


def price_text(millionths):
    return f"{millionths // 10**6}." + f"{millionths % 10**6:06}".rstrip("0").ljust(2, "0")


def save_prices(path, plans, waive_under):
    def tier_json(up_to, price):
        return f'{{"up_to": {up_to or "null"}, "price": {price_text(price)}}}'

    def plan_json(p):
        cap = "null" if p["cap"] is None else dollars(p["cap"])
        tiers = ", ".join(tier_json(*tier) for tier in p["tiers"])
        return (f'{{"pricing": "{p["pricing"]}", "allowance": {p["allowance"]}, '
                f'"minimum": {dollars(p["minimum"])}, "cap": {cap}, "tiers": [{tiers}]}}')

    with open(path, "w") as file:
        file.write(f'{{"waive_under": {dollars(waive_under)}, ')
        file.write('"plans": {' + ", ".join(f'"{n}": {plan_json(p)}' for n, p in plans.items()) + "}}")


def part_plan(p, days, active_days):
    def shrink(whole):
        return None if whole is None else whole * days // active_days

    tiers = [(shrink(up_to), price) for up_to, price in p["tiers"]]
    return dict(p, tiers=tiers, minimum=shrink(p["minimum"]), cap=shrink(p["cap"]))


def make_customers():
    """Yields a name and its parts, as (plan, units, days).

    A third of the customers are on a boundary or next to one, and a few have names that need quotes.
    One in thirty changes plans, and so do all of the last 30,000, so that cuts fall among their rows.
    """
    rng = random.Random(1)
    for number in range(CUSTOMERS):
        name = f'"Shop, ""{number}"""' if number % 50_000 == 7 else f"cus_{number:08}"
        active_days = MONTH_DAYS if rng.random() < 0.8 else rng.randint(1, MONTH_DAYS)
        if rng.random() < 1 / 30 or number >= CUSTOMERS - 30_000:
            plan_names = rng.sample(list(CURRENT), min(rng.randint(2, 4), active_days))
        else:
            plan_names = [rng.choice(["free", "free", "free", "team", "team", "bulk", "bulk", "huge"])]

        ends = sorted(rng.sample(range(1, active_days), len(plan_names) - 1)) + [active_days]
        parts, units_left = [], MAX_UNITS
        for plan_name, start, end in zip(plan_names, [0] + ends, ends):
            p, days = CURRENT[plan_name], end - start
            if number % 3 == 0:
                boundary = (rng.choice(p["tiers"])[0] or 0) * days // active_days
                units = p["allowance"] * days // MONTH_DAYS + boundary + rng.randint(-1, 1)
            else:
                units = int(10 ** (rng.random() * (12 if plan_name == "huge" else 7))) - 1
            units = min(max(units, 0), units_left)
            parts.append((plan_name, units, days))
            units_left -= units
        yield name, parts


def charges(p, units, days):
    """Returns the lines as (item, units, price or None, cents)."""
    free = min(units, p["allowance"] * days // MONTH_DAYS)
    lines = [("allowance", free, 0, 0)] if free else []
    billable, below = units - free, 0
    for number, (up_to, price) in enumerate(p["tiers"], 1):
        is_final = up_to is None or billable <= up_to
        if p["pricing"] == "graduated":
            count = (billable if is_final else up_to) - below
        else:
            count = billable if is_final else 0
        if count:
            lines.append((f"tier {number}", count, price, (count * price + 5000) // 10_000))
        if is_final:
            break
        below = up_to

    subtotal = sum(line[3] for line in lines)
    if subtotal < p["minimum"]:
        lines.append(("minimum", 0, None, p["minimum"] - subtotal))
    if p["cap"] is not None and subtotal > p["cap"]:
        lines.append(("cap", 0, None, p["cap"] - subtotal))
    return lines


def bill(plans, waive_under, parts):
    """Returns the lines with their plans in front, and the total last."""
    if len(parts) == 1:
        [(name, units, days)] = parts
        lines = [(name, *line) for line in charges(plans[name], units, days)]
        minimums = [plans[name]["minimum"]]
    else:
        lines, minimums, active_days = [], [], sum(days for _, _, days in parts)
        for name, units, days in parts:
            lines.append((name, f"{days} of {active_days} days", 0, None, 0))
            p = part_plan(plans[name], days, active_days)
            lines += [(name, *line) for line in charges(p, units, days)]
            minimums.append(p["minimum"])

    charged = sum(line[4] for line in lines)
    if 0 < charged < waive_under and not any(minimums):
        lines.append((parts[-1][0], "waived", 0, None, -charged))

    all_units = sum(units for _, units, _ in parts)
    return lines + [(parts[-1][0], "total", all_units, None, sum(line[4] for line in lines))]


def run(*arguments):
    start = time.monotonic()
    command = [os.environ["PROGRAM"], *arguments, "--month", MONTH]
    done = subprocess.run(command, stderr=subprocess.PIPE, text=True)
    print(f"{arguments[0]} took {time.monotonic() - start:.2f} s")
    assert done.returncode == 0, done.stderr
    return done.stderr


def expect_line(file, expected):
    actual = file.readline()
    assert actual == expected + "\n", f"expected {expected!r}, but got {actual!r}"


def check_other_routes(arguments, saved, summary):
    """Printing holds the usage in memory, and a pipe is read whole. Both must match --out."""
    command = [os.environ["PROGRAM"], arguments[0], "/dev/stdin", *arguments[1:], "--month", MONTH]
    with open("usage.csv", "rb") as usage:
        for source in [dict(stdin=usage), dict(input=usage.read())]:
            usage.seek(0)
            with open("printed.csv", "wb") as printed:
                done = subprocess.run(command, stdout=printed, stderr=subprocess.PIPE, **source)
            assert (done.returncode, done.stderr.decode()) == (0, summary), done.stderr
            assert filecmp.cmp("printed.csv", saved, shallow=False)


def check_late_mistake(rows, message):
    """The rows come at the very end, when all the others could be billed."""
    size = os.path.getsize("usage.csv")
    with open("usage.csv", "a") as file:
        file.write(rows)

    before = os.listdir()
    for out in [[], ["-o", "refused.csv"]]:
        command = [os.environ["PROGRAM"], "bill", "usage.csv", "current.json", "-m", MONTH, *out]
        done = subprocess.run(command, capture_output=True, text=True)
        expected = (1, "", f"billing: usage.csv: {message}\n")
        assert (done.returncode, done.stdout, done.stderr) == expected, done.stderr
        assert sorted(os.listdir()) == sorted(before)
    os.truncate("usage.csv", size)


def check_late_mistakes(first_name, line):
    """`line` is the one after the usage's last."""
    check_late_mistake(f"{first_name},free,1,1\n",
                       f"line {line}: this customer is also on line 2, and their rows must be together")
    check_late_mistake(f"z,free,{MAX_UNITS},1\nz,team,1,1\n",
                       f"line {line + 1}: this customer's units add up to more than {MAX_UNITS:,}")

    # These rows are further apart than a piece is long, and then more than a batch could hold.
    check_late_mistake("z,free,1,31\n" + "\n" * 300_000 + "z,team,1,1\n",
                       f"line {line + 300_001}: this customer's days add up to more than the month's 31")
    check_late_mistake("z,free,1,1\n" * 100_000,
                       f"line {line + 1}: this customer has the same plan twice, here and on line {line}")


def main():
    customers = list(make_customers())
    save_prices("current.json", CURRENT, CURRENT_WAIVE_UNDER)
    save_prices("proposed.json", PROPOSED, PROPOSED_WAIVE_UNDER)
    with open("usage.csv", "w") as file:
        file.write("customer,plan,units,days\n")
        file.writelines("%s,%s,%d,%d\n" % (name, *part) for name, parts in customers for part in parts)

    run("bill", "usage.csv", "current.json", "-o", "bills.csv")
    summary = run("compare", "usage.csv", "current.json", "proposed.json", "-o", "changes.csv")

    counts, sums = Counter(), Counter()
    with open("bills.csv") as bills, open("changes.csv") as changes:
        expect_line(bills, "customer,plan,item,units,unit_price,amount")
        expect_line(changes, "customer,plan,units,current,proposed,change,outcome")
        for name, parts in customers:
            lines = bill(CURRENT, CURRENT_WAIVE_UNDER, parts)
            for plan_name, item, count, price, cents in lines:
                price_cell = "" if price is None else price_text(price)
                expect_line(bills, f"{name},{plan_name},{item},{count},{price_cell},{dollars(cents)}")

            plan_name, _, units, _, now = lines[-1]
            then = bill(PROPOSED, PROPOSED_WAIVE_UNDER, parts)[-1][4]
            outcome = "gains" if then < now else "loses" if then > now else "same"
            amounts = f"{dollars(now)},{dollars(then)},{dollars(then - now)}"
            expect_line(changes, f"{name},{plan_name},{units},{amounts},{outcome}")
            counts[outcome] += 1
            counts["waived"] += any(line[1] == "waived" for line in lines)
            counts["small, with a minimum"] += 0 < now < CURRENT_WAIVE_UNDER
            sums[outcome] += abs(then - now)
            sums["now"] += now
            sums["then"] += then

        assert bills.read() == "" and changes.read() == "", "there are extra lines"
        assert counts["waived"] and counts["small, with a minimum"], counts

    for expected in [
        f"Gain:    {counts['gains']:,} customers, paying {dollars(sums['gains'], ',')} less in all.",
        f"Lose:    {counts['loses']:,} customers, paying {dollars(sums['loses'], ',')} more in all.",
        f"Same:    {counts['same']:,} customers",
        f"Revenue: {dollars(sums['now'], ',')} now, {dollars(sums['then'], ',')} proposed",
    ]:
        assert expected in summary, f"expected {expected!r} in {summary!r}"

    check_other_routes(["bill", "current.json"], "bills.csv", "")
    check_other_routes(["compare", "current.json", "proposed.json"], "changes.csv", summary)
    check_late_mistakes(customers[0][0], 2 + sum(len(parts) for _, parts in customers))


main()
