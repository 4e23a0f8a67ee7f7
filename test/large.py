#!/usr/bin/env python3
"""Runs the built program on networks far larger than any real one, with masses near the limit."""
import json
import os
import random
import subprocess

COMPONENTS = [f"c{c}" for c in range(20)]
MAX_KG = 10**12
rng = random.Random(1)


def composition():
    cuts = [0] + sorted(rng.sample(range(1, 10_000), len(COMPONENTS) - 1)) + [10_000]
    return {"mass_percent": {c: (b - a) / 100 for c, a, b in zip(COMPONENTS, cuts, cuts[1:])}}


def make_period(junction_count, field_count, wells_per_field, is_chain):
    places = ["Shore"] + [f"J{j}" for j in range(junction_count)]
    fuel_kg = MAX_KG // 100 // junction_count
    field_kg = MAX_KG // field_count
    # Faster wells than this would show that a field's meter had failed.
    top_rate = min(10**7, 10 * field_kg // (744 * wells_per_field))
    junctions = [
        {"name": f"J{j}", "flows_to": places[j if is_chain else rng.randint(0, j)], "fuel": {"kg": fuel_kg}}
        for j in range(junction_count)
    ]
    fields = [
        {
            "name": f"F{f}",
            "flows_to": places[-1 - f % len(places)],
            "owners": {"Ann": 33.333333, "Bo": 33.333333, "Cy": 33.333334},
            "meters": [{"kg": field_kg, "uncertainty_percent": rng.randint(1, 5), "composition": composition()}],
            "wells": [
                {
                    "name": f"W{w}",
                    "hours_open": 0 if w == 1 else 744,
                    "test": {"kg_per_hour": rng.randint(1, top_rate), "uncertainty_percent": 10},
                }
                for w in range(wells_per_field)
            ],
        }
        for f in range(field_count)
    ]
    product_kg = (MAX_KG - fuel_kg * junction_count) // 3
    products = [{"name": f"P{p}", "kg": product_kg, "composition": composition()} for p in range(3)]
    return {
        "components": [{"name": c} for c in COMPONENTS],
        "terminal": {"name": "Shore", "products": products},
        "junctions": junctions,
        "fields": fields,
    }


def with_meters_and_trace(period):
    """Gives each junction a meter with no analysis, and each product 0.01% of what no field supplied."""
    junctions = {junction["name"]: junction for junction in period["junctions"]}
    for junction in junctions.values():
        junction["meter"] = {"kg": 0, "uncertainty_percent": 1}
    for field in period["fields"]:
        place = field["flows_to"]
        while place in junctions:
            junctions[place]["meter"]["kg"] += field["meters"][0]["kg"] * 99 // 100
            place = junctions[place]["flows_to"]
    period["components"].append({"name": "trace"})
    for product in period["terminal"]["products"]:
        product["composition"]["mass_percent"]["trace"] = 0.01
    return period


def run(period, *options):
    command = [os.environ["PROGRAM"], *options]
    return subprocess.run(command, input=json.dumps(period).encode(), stdout=subprocess.PIPE, check=True).stdout


def check(period, *options):
    output = run(period, "--json", *options)
    result = json.loads(output)
    for balance in result["junctions"].values():
        for c in COMPONENTS:
            inflow = sum(masses.get(c, 0) for masses in balance["inflows"].values())
            kept = balance.get("closing", {}).get(c, 0) - balance.get("opening", {}).get(c, 0)
            assert inflow == balance["outflow"].get(c, 0) + balance["fuel"].get(c, 0) + kept
    for product in period["terminal"]["products"]:
        assert sum(owner["products"][product["name"]] for owner in result["owners"].values()) == product["kg"]
    wells = [well for field in result["fields"].values() for well in field["wells"].values()]
    burned = sum(sum(masses.values()) for well in wells for masses in well["fuel"].values())
    assert burned == sum(junction["fuel"]["kg"] for junction in period["junctions"])
    assert all(field["wells"]["W1"]["produced"] == {} for field in result["fields"].values())
    traced = [p["name"] for p in period["terminal"]["products"] if "trace" in p["composition"]["mass_percent"]]
    assert [line["product"] for line in result["left_out"]] == traced
    assert run(period, *options).startswith(b"Owner")
    return output


def check_exemptions(period, plain_output):
    """Exempts every other field. None of those may pay where a paying field still has that component."""
    fields = [{**field, "fuel_exempt": f % 2 == 0} for f, field in enumerate(period["fields"])]
    before, after = json.loads(plain_output), json.loads(check({**period, "fields": fields}))
    assert after["junctions"] == before["junctions"] and after["adjustments"] == before["adjustments"]
    assert after["fields"] != before["fields"]
    flows_to = {junction["name"]: junction["flows_to"] for junction in period["junctions"]}
    exempt_paid, payer_had_more = set(), set()
    for field in fields:
        share = after["fields"][field["name"]]["total"]
        assert share["produced"] == before["fields"][field["name"]]["total"]["produced"]
        if field["fuel_exempt"]:
            exempt_paid.update((place, c) for place, masses in share["fuel"].items() for c in masses)
            continue
        left, place = share["produced"], field["flows_to"]
        while place in flows_to:
            left = {c: kg - share["fuel"].get(place, {}).get(c, 0) for c, kg in left.items()}
            payer_had_more.update((place, c) for c, kg in left.items() if kg > 0)
            place = flows_to[place]
    assert exempt_paid.isdisjoint(payer_had_more)


def check_two_periods(period):
    """Half of the first one's gas stays in the line, and the second opens with its whole output."""
    products = period["terminal"]["products"]
    period["terminal"]["stock"] = {"kg": MAX_KG // 2, "uncertainty_percent": 2}
    output = b'{"closing_stock": []}'
    for divisor in [2, 1]:
        period["terminal"]["products"] = [{**product, "kg": product["kg"] // divisor} for product in products]
        with open("last.json", "wb") as file:
            file.write(output)
        opening = by_name(json.loads(output)["closing_stock"])
        output = check(period, "--opening", "last.json")
        result = json.loads(output)
        closing = by_name(result["closing_stock"])
        assert sum(closing.values()) > MAX_KG // 4
        for field, share in result["fields"].items():
            for well, own in share["wells"].items():
                uses = [*own["fuel"].values(), *own["products"].values()]
                for c in COMPONENTS:
                    gained = own["produced"].get(c, 0) - sum(masses.get(c, 0) for masses in uses)
                    assert opening.get((field, well, c), 0) + gained == closing.get((field, well, c), 0)


def check_short_stock(period):
    """Every field's closed well holds some of the trace, and together they hold less than the products show."""
    stock = [{"field": field["name"], "well": "W1", "component": "trace", "kg": 1000} for field in period["fields"]]
    with open("last.json", "w") as file:
        json.dump({"closing_stock": stock}, file)
    shore = json.loads(check(period, "--opening", "last.json"))["junctions"]["Shore"]
    assert shore["outflow"]["trace"] == 1000 * len(stock) and "trace" not in shore["closing"]


def check_faint_field(period):
    """One field shows a few kilograms of the trace, and then a whole product turns out to be made of it."""
    period["fields"][0]["meters"][0]["composition"]["mass_percent"]["trace"] = 0.000001
    period["terminal"]["products"][0]["composition"] = {"mass_percent": {"trace": 100}}
    command = [os.environ["PROGRAM"], "--opening", "last.json"]
    refusal = subprocess.run(command, input=json.dumps(period).encode(), capture_output=True)
    assert refusal.returncode == 1 and refusal.stdout == b"" and b'"trace" landed, more than ten times' in refusal.stderr


def by_name(stock):
    return {(entry["field"], entry["well"], entry["component"]): entry["kg"] for entry in stock}


if __name__ == "__main__":
    for period in [
        make_period(junction_count=200, field_count=1000, wells_per_field=10, is_chain=False),
        make_period(junction_count=1000, field_count=10, wells_per_field=3, is_chain=True),
    ]:
        check_exemptions(period, check(period))
        check(with_meters_and_trace(period))
        check_two_periods(period)
        check_short_stock(period)
        check_faint_field(period)
