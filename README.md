# pipeshare

A library and a small command that divide the gas and liquids measured ashore among the offshore
fields that fed one pipeline, and among their wells and owners, in whole kilograms.

    stet build
    tmp/main examples/day.json           # tables of owners, fields, junctions and measurements
    tmp/main --json examples/day.json    # everything, component by component

With no file, it reads standard input. It exits with 1 if the period is refused, 2 for a wrong
option or a file that can't be read, and 3 if the output was lost.

From another module in src/:

```stet
import json
import ./allocation { allocate }
import ./period { Period }

pub fn sales_for(owner: Str, period_json: [u8]) -> Int? {
  result = allocate(json.decode_strict<Period>(period_json))  // This may fail with a Problem.
  share = try result.owners.get(owner)
  share.products.get("sales")
}
```

src/period.stet has the input's types, and src/allocation.stet has the result's.

## How it allocates

1. **Estimate.** Each field's meters and compositions say how much of each component it supplied.
   A field with no meter is measured by its well tests. These estimates are carried toward shore,
   less any fuel, and a junction's meter is weighed against them by how certain each is.
2. **Work backward.** For each component, what left a junction, plus its fuel, is divided among its
   inlets. Each gets its estimate, and a part of the discrepancy in proportion to the square of its
   uncertainty in kilograms. An inlet that would go below zero gets nothing, and the rest of the
   discrepancy is shared by the other measurements, wherever they join the pipeline. A field's share
   is divided among its wells in the same way.
3. **Follow the gas.** A compressor's fuel is charged to the streams that reach it, in proportion to
   what each has of that component. The products are divided by what's left.
4. **Pay the owners.** Each gets their percentage of the field's saleable products, well by well.

In examples/two_fields.json, East reads 1,000 ± 10 kg and burns 100 kg on the way, and West reads
1,000 ± 20 kg. That leaves 1,900 kg, but 1,850 landed. West is twice as uncertain, so it loses 40 kg
to East's 10, and only East pays for the fuel:

    Field  produced  fuel  sales
    East        990   100    890
      E1        990   100    890
      E2          0     0      0
    West        960     0    960
      W1        960     0    960

The tables mark a measurement as `suspect` if it was moved by more than its uncertainty.

## The input

One JSON object describes one period. A `?` marks what may be left out.

| Object | Members |
|-|-|
| the period | `components`, `terminal`, `junctions`?, `fields` |
| a component | `name`, `molar_mass`? (g/mol, for compositions by moles) |
| the terminal | `name`, `products` |
| a product | `name`, `kg`, `composition`, `saleable`? (false for a flare or a vent) |
| a junction | `name`, `flows_to`, `meter`? (at its outlet), `fuel`? (which makes it a compressor) |
| a meter | `kg`, `uncertainty_percent`, `composition` (optional at a junction) |
| fuel | `kg`, `composition`? |
| a field | `name`, `flows_to`, `meters`? (which add up), `owners` (name to percent), `wells` |
| a well | `name`, `hours_open` (0 if it's closed), `test` (optional if it's closed) |
| a test | `kg_per_hour`, `uncertainty_percent`, `composition` (optional if the field has a meter) |
| a composition | `{"mass_percent": {"methane": 90, …}}` or `{"mole_percent": {…}}` |

Where a composition is left out, it's that of the gas which the other readings put there. A `kg` is
a whole number up to a billion tonnes, and other numbers have up to six decimal places. State every
uncertainty at the same level of confidence.

## What's proved and what's tested

**Proved** of each component's ledger (src/ledger.stet), for every period that isn't refused:

- At every junction and at the terminal, what flows in equals what flows out plus the fuel. No
  amount is negative. The components add up to what the shore and fuel meters read.
- A field gets none of a component that its meters don't show, or with no meters, that its open
  wells' tests don't show.
- A closed well gets nothing.
- A field or a well is charged only by compressors on its way to shore.
- All that a field or a well produced is either fuel or product, and a field's wells add up to it.

**Proved, given a check on every call** that the streams hold enough to cover what's taken from
them: each compressor's fuel is charged in full, each product is divided exactly among the fields,
and each well's product is divided exactly among its owners, who each get their percentage of the
field's to within a kilogram. The shape of the tree of pipes is also checked on every call.

**Only tested:**

- That less certain measurements take more of a discrepancy. This uses floats, and is compared with
  a least-squares fit of all the meters at once.
- That fuel and products are divided in proportion.
- Looking a component up in a composition, and turning percentages into kilograms.
- Building the tree from the names, putting names on the ledgers, and adding up each owner's total.
  An independent audit checks the rules again by name, on random periods.
- That a period is refused only for a true reason, and reading and printing.

A network of 1,000 fields, 10,000 wells, 200 compressors and 20 components takes about half a second.
