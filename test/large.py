#!/usr/bin/env python3
"""Runs the built program on networks far larger than any real one, with masses near the limit."""
import json
import os
import random
import subprocess

COMPONENTS = [f"c{c}" for c in range(20)]
MAX_KG = 10**12
rng = random.Random(1)


def composition():
    cuts = [0] + sorted(rng.sample(range(1, 10_000), len(COMPONENTS) - 1)) + [10_000]
    return {"mass_percent": {c: (b - a) / 100 for c, a, b in zip(COMPONENTS, cuts, cuts[1:])}}


def make_period(junction_count, field_count, wells_per_field, is_chain):
    places = ["Shore"] + [f"J{j}" for j in range(junction_count)]
    fuel_kg = MAX_KG // 100 // junction_count
    field_kg = MAX_KG // field_count
    # Faster wells than this would show that a field's meter had failed.
    top_rate = min(10**7, 10 * field_kg // (744 * wells_per_field))
    junctions = [
        {"name": f"J{j}", "flows_to": places[j if is_chain else rng.randint(0, j)], "fuel": {"kg": fuel_kg}}
        for j in range(junction_count)
    ]
    fields = [
        {
            "name": f"F{f}",
            "flows_to": places[-1 - f % len(places)],
            "owners": {"Ann": 33.333333, "Bo": 33.333333, "Cy": 33.333334},
            "meters": [{"kg": field_kg, "uncertainty_percent": rng.randint(1, 5), "composition": composition()}],
            "wells": [
                {
                    "name": f"W{w}",
                    "hours_open": 0 if w == 1 else 744,
                    "test": {"kg_per_hour": rng.randint(1, top_rate), "uncertainty_percent": 10},
                }
                for w in range(wells_per_field)
            ],
        }
        for f in range(field_count)
    ]
    product_kg = (MAX_KG - fuel_kg * junction_count) // 3
    products = [{"name": f"P{p}", "kg": product_kg, "composition": composition()} for p in range(3)]
    return {
        "components": [{"name": c} for c in COMPONENTS],
        "terminal": {"name": "Shore", "products": products},
        "junctions": junctions,
        "fields": fields,
    }


def with_meters_and_trace(period):
    """Gives each junction a meter with no analysis, and each product 0.01% of what no field supplied."""
    junctions = {junction["name"]: junction for junction in period["junctions"]}
    for junction in junctions.values():
        junction["meter"] = {"kg": 0, "uncertainty_percent": 1}
    for field in period["fields"]:
        place = field["flows_to"]
        while place in junctions:
            junctions[place]["meter"]["kg"] += field["meters"][0]["kg"] * 99 // 100
            place = junctions[place]["flows_to"]
    period["components"].append({"name": "trace"})
    for product in period["terminal"]["products"]:
        product["composition"]["mass_percent"]["trace"] = 0.01
    return period


def run(period, *options):
    command = [os.environ["PROGRAM"], *options]
    return subprocess.run(command, input=json.dumps(period).encode(), stdout=subprocess.PIPE, check=True).stdout


def check(period):
    result = json.loads(run(period, "--json"))
    for balance in result["junctions"].values():
        for c in COMPONENTS:
            inflow = sum(masses.get(c, 0) for masses in balance["inflows"].values())
            assert inflow == balance["outflow"].get(c, 0) + balance["fuel"].get(c, 0)
    for product in period["terminal"]["products"]:
        assert sum(owner["products"][product["name"]] for owner in result["owners"].values()) == product["kg"]
    wells = [well for field in result["fields"].values() for well in field["wells"].values()]
    burned = sum(sum(masses.values()) for well in wells for masses in well["fuel"].values())
    assert burned == sum(junction["fuel"]["kg"] for junction in period["junctions"])
    assert all(field["wells"]["W1"]["produced"] == {} for field in result["fields"].values())
    traced = [p["name"] for p in period["terminal"]["products"] if "trace" in p["composition"]["mass_percent"]]
    assert [line["product"] for line in result["left_out"]] == traced
    assert run(period).startswith(b"Owner")


if __name__ == "__main__":
    for period in [
        make_period(junction_count=200, field_count=1000, wells_per_field=10, is_chain=False),
        make_period(junction_count=1000, field_count=10, wells_per_field=3, is_chain=True),
    ]:
        check(period)
        check(with_meters_and_trace(period))
