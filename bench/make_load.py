"""Writes the load that the program is timed on: usage.csv, current.json and proposed.json.

    python3 bench/make_load.py FOLDER [CUSTOMERS [ONE_IN]]

Twenty million customers take about a minute and 660 MB. With ONE_IN, such as 30, one in that many
changes plans.
"""
import json
import random
import sys
from pathlib import Path


def plan(pricing, tiers, **others):
    tiers = [{"up_to": up_to, "price": price} for up_to, price in tiers]
    return {"pricing": pricing, "tiers": tiers, **others}


CURRENT = {
    "free": plan("graduated", [(None, 0.015)], allowance=1000, cap=25),
    "starter": plan("graduated", [(10**4, 0.01), (None, 0.0025)], allowance=500, minimum=5, cap=200),
    "team": plan("graduated", [(1000, 0.02), (10**4, 0.0125), (10**5, 0.005), (None, 0.001)],
                 allowance=250, minimum=9.99),
    "bulk": plan("volume", [(10**4, 0.004), (10**6, 0.0025), (None, 0.000999)], minimum=20),
    "business": plan("volume", [(10**3, 0.009), (10**4, 0.007), (10**5, 0.005), (10**6, 0.003),
                                (None, 0.0015)], allowance=2000, minimum=49, cap=50_000),
    "enterprise": plan("graduated", [(10**3, 0.008), (10**4, 0.006), (10**5, 0.004), (10**6, 0.002),
                                     (10**7, 0.0008), (None, 0.00025)]),
}
PROPOSED = {
    **CURRENT,
    "free": plan("graduated", [(None, 0.01)], allowance=500, cap=25),
    "starter": plan("graduated", [(5000, 0.01), (None, 0.002)], allowance=1000, minimum=6, cap=250),
    "team": plan("volume", [(1000, 0.02), (10**4, 0.011), (None, 0.003333)], minimum=9.99),
    "bulk": plan("graduated", [(10**4, 0.003), (None, 0.00125)], minimum=15),
    "enterprise": plan("volume", [(10**5, 0.005), (10**7, 0.0012), (None, 0.0003)], minimum=1),
}
SHARES = [38, 27, 16, 10, 6, 3]


def main(folder, customers=20_000_000, one_in=None):
    folder = Path(folder)
    folder.mkdir(parents=True, exist_ok=True)
    for name, plans in [("current", CURRENT), ("proposed", PROPOSED)]:
        (folder / f"{name}.json").write_text(json.dumps({"plans": plans}))

    rng = random.Random(1)
    with open(folder / "usage.csv", "w") as file:
        file.write("customer,plan,units,days\n")
        for number, name in enumerate(rng.choices(list(CURRENT), SHARES, k=int(customers))):
            # An odd multiplier scrambles the numbers without repeating any.
            scrambled = number * 0x9E3779B97F4A7C15 % 2**52
            customer = f"cus_{scrambled:013x}{'xy'[:rng.getrandbits(8) % 3]}"
            units = 0 if rng.random() < 0.04 else min(int(rng.lognormvariate(7.5, 3)), 900_000_000)
            days = rng.randint(1, 30) if rng.random() < 0.1 else 31
            if one_in and days > 1 and rng.randrange(int(one_in)) == 0:
                earlier_plan = rng.choice([other for other in CURRENT if other != name])
                earlier_days = rng.randint(1, days - 1)
                earlier_units = units * earlier_days // days
                file.write(f"{customer},{earlier_plan},{earlier_units},{earlier_days}\n")
                units, days = units - earlier_units, days - earlier_days
            file.write(f"{customer},{name},{units},{days}\n")


main(*sys.argv[1:])
