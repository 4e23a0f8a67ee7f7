# pipeshare

Several offshore fields send gas through one pipeline, and their meters never add up to what arrives.
pipeshare divides the gas and liquids that were measured ashore among those fields, their wells and
their owners, in whole kilograms. It puts more of each discrepancy on the less certain measurements, and
charges a compressor's fuel only to the gas that passed through it. It's a library with a small command.

## A first period

A period is everything that was measured over some span of time, such as a day. This one is in
examples/two_fields.json. East has a meter, and flows through a compressor called Booster. West has no
meter, so its well test speaks for it.

```json
{
  "components": [{"name": "gas"}],
  "terminal": {"name": "Shore", "products": [
    {"name": "sales", "kg": 1850, "composition": {"mass_percent": {"gas": 100}}}
  ]},
  "junctions": [{"name": "Booster", "flows_to": "Shore", "fuel": {"kg": 100}}],
  "fields": [
    {"name": "East", "flows_to": "Booster", "owners": {"Ann": 100},
     "meters": [{"kg": 1000, "uncertainty_percent": 1, "composition": {"mass_percent": {"gas": 100}}}],
     "wells": [
       {"name": "E1", "hours_open": 10, "test": {"kg_per_hour": 90, "uncertainty_percent": 9}},
       {"name": "E2", "hours_open": 0}
     ]},
    {"name": "West", "flows_to": "Shore", "owners": {"Ann": 25, "Bo": 75},
     "wells": [
       {"name": "W1", "hours_open": 10,
        "test": {"kg_per_hour": 100, "uncertainty_percent": 2, "composition": {"mass_percent": {"gas": 100}}}}
     ]}
  ]
}
```

These commands build the program and allocate that period:

    stet build
    tmp/main examples/two_fields.json

The second one prints:

```text
Owner        sales
Ann          1,130
  East / E1    890
  East / E2      0
  West / W1    240
Bo             720
  West / W1    720

Field  produced  fuel  sales
East        990   100    890
  E1        990   100    890
  E2          0     0      0
West        960     0    960
  W1        960     0    960

Junction     in  fuel    out
Shore     1,850     0  1,850
Booster     990   100    890

Measurement            measured  uncertainty  allocated  change
East (field meters)       1,000           10        990     -10
East / E1 (well test)       900           81        990      90  suspect
West / W1 (well test)     1,000           20        960     -40  suspect
```

East reads 1,000 ± 10 kg and burns 100 kg on the way, and West reads 1,000 ± 20 kg. That leaves
1,900 kg, but 1,850 kg landed. West is twice as uncertain, so it loses 40 kg to East's 10, and only East
pays for the fuel. The tables show what each owner gets, what became of each field's gas, how each
junction balances, and how far each measurement was moved.

## Running it

With no file, the command reads standard input. With `--json`, it prints the whole allocation,
component by component, as it does here for a larger period:

    tmp/main --json examples/day.json

It exits with 1 if the period is refused, with 2 for a wrong option or a file that can't be read, and
with 3 if the output was lost. Its other option, `--opening`, is explained under "Stock in the line".

The library isn't a package that other projects can add, but any module in src/ can call it:

```stet
import json
import ./allocation { allocate }
import ./period { Period }

pub fn sales_for(owner: Str, period_json: [u8]) -> Int? {
  result = allocate(json.decode_strict<Period>(period_json))  // This may fail with a Problem.
  share = try result.owners.get(owner)
  share.products.get("sales")
}
```

src/period.stet has the input's types, and src/allocation.stet has the result's. For a period with
stock, call `allocate(period, opening)` with a list of src/stock.stet's `Holding`, such as the last
result's `closing_stock`. To read the code, start at src/settle.stet, which has the steps in order.

## The input

One JSON object describes one period. It has one terminal, and every field and junction flows to just
one place. A `?` marks what may be left out.

| Object | Members |
|-|-|
| the period | `components`, `terminal`, `junctions`?, `fields` |
| a component | `name`, `molar_mass`? (g/mol, for compositions by moles) |
| the terminal | `name`, `products`, `stock`? (a meter) |
| a product | `name`, `kg`, `composition`, `saleable`? (false for a flare or a vent) |
| a junction | `name`, `flows_to`, `meter`? (at its outlet), `fuel`? (which makes it a compressor) |
| a meter | `kg`, `uncertainty_percent`, `composition` (optional at a junction, and for stock) |
| fuel | `kg`, `composition`? |
| a field | `name`, `flows_to`, `fuel_exempt`? (true or false), `meters`? (which add up), `owners` (name to percent), `wells` |
| a well | `name`, `hours_open` (0 if it's closed), `test` (optional if it's closed) |
| a test | `kg_per_hour`, `uncertainty_percent`, `composition` (optional if the field has a meter) |
| a composition | `{"mass_percent": {"methane": 90, …}}` or `{"mole_percent": {…}}` |

A `kg` is a whole number up to a billion tonnes, and other numbers have up to six decimal places.
State every uncertainty at the same level of confidence. A field's owners have to add up to exactly
100%. A composition has to add up to between 98% and 102%, and is then scaled to 100%.

## How it allocates

The products and the fuel are taken as exact, since they're the amounts that have to be divided.

1. **Estimate.** Each field's meters and compositions say how much of each component it supplied.
   A field with no meter is measured by its well tests. These estimates are carried toward shore,
   less any fuel, and a junction's meter is weighed against them by how certain each is, unless it
   shows less than a tenth of them.
2. **Work backward.** For each component, what left a junction, plus its fuel, is divided among its
   inlets. Each gets its estimate, and a part of the discrepancy in proportion to the square of its
   uncertainty in kilograms. A meter or well test that would go below zero stops there, and the rest
   of the discrepancy is shared by the other measurements, wherever they join the pipeline. A
   field's share is divided among its wells in the same way.
3. **Follow the gas.** A compressor's fuel is charged to the streams that reach it, in proportion to
   what each has of that component, unless a field is exempt. The products are divided by what's
   left, after any opening stock has landed.
4. **Pay the owners.** Each gets their percentage of the field's saleable products, well by well.

The tables and the JSON mark a measurement as `suspect` if its total was moved by more than its
uncertainty. One that has its own analysis is also marked if any one component, to the nearest
kilogram, was moved by more than that whole uncertainty. A field's meters count together.

## Readings with no analysis

A well test with no composition has that of its field's meters. Fuel with none has that of the gas
which the readings upstream put there.

A junction's meter with none is taken to have read the gas that's expected there, plus or minus the
difference. That difference has the mixture of the field measurements behind it, each weighted by the
square of its uncertainty in kilograms. Passing an earlier junction meter that reads above zero
multiplies the weights behind that meter by m / (m + w), where m is its own squared uncertainty and w
is their sum. A component that would go below zero stops there, and the rest are scaled to the reading.

That mixture is a guess, which is then trusted like an analysis. If the error is really in a surer
measurement, or two vague fields with different mixtures are out by different amounts, sure fields can
still be moved. So give the meter an analysis if the fields behind it have very different mixtures.

## Fields that are exempt from fuel

Give a field `"fuel_exempt": true` if its contract gives it free compression. It's `false` if left out,
and any other value is refused. At every compressor on its way to shore, each component of the fuel is
then divided among the paying fields, in proportion to what each has left of it there. What the exempt
field keeps lands or stays in the line, like the rest of its gas. Here East is exempt, and all three
fields pass a compressor that burns 90 kg:

    Field  produced  fuel  sales
    East      1,000     0  1,000
      E1      1,000     0  1,000
    West      1,000    30    970
      W1      1,000    30    970
    North     2,000    60  1,940
      N1      2,000    60  1,940

An exemption only changes who pays. Production, the junctions' figures and the measurements stay the
same, and fuel with no analysis still has a mixture that counts the exempt field's gas. Any number of
fields may be exempt, whether or not they pass a compressor.

**An exempt field still pays what the paying fields can't.** Fuel is always charged in full, and only to
gas that passed the compressor. So if it burned more of a component than the paying fields have left
there, they give all of theirs, and the exempt fields divide the rest by what they have left. That
shows as their fuel. It happens if every field behind a compressor is exempt, or if the fuel has a
component that only an exempt field supplied, as fuel with no analysis then will.

## Stock in the line

Gas that stays in the line belongs to the well that produced it, and is paid for when it lands. Give
the terminal a `stock`, written like a junction's meter, which is what the line holds at the period's
end. Give `--opening` a file with what it held at the start. The last period's JSON serves unchanged:

    tmp/main --json --opening examples/empty_line.json examples/monday.json > last.json
    tmp/main --opening last.json examples/tuesday.json

On Monday East and West each produce 1,000 kg. Only 1,600 kg lands, so each leaves 200 kg in the line.
On Tuesday West is shut in, and its owners are still paid for its 200 kg:

    Field  produced  fuel  sales  opening  closing
    East      1,000     0  1,100      200      100
      E1      1,000     0  1,100      200      100
    West          0     0    200      200        0
      W1          0     0    200      200        0

**To start with a line that's already full,** have the owners agree whose gas it is, and write the
first opening by hand. It's taken as exact. An empty list would say that the fields filled the whole
line in that period, and raise their production to match.

    {"closing_stock": [
      {"field": "East", "well": "E1", "component": "gas", "kg": 120000},
      {"field": "West", "well": "W1", "component": "gas", "kg": 80000}
    ]}

The period is refused if it has only one of `stock` and an opening, if an entry is repeated or has a
name that the period lacks, or if either stock is over a billion tonnes. So keep listing a field, well
or component for as long as it has stock, with `hours_open` of 0 for a well that's closed.

**How much stays.** For each component, opening stock plus what arrives equals the products plus
closing stock. The reading is one more measurement in the fit, and takes its part of the discrepancy by
the square of its uncertainty. Neither closing stock nor what arrives goes below zero. Closing stock is
rounded to the nearest kilogram before what arrived is divided, and exactly half a kilogram may round
either way. With no analysis, the reading has the mixture that the readings upstream put at the
terminal, after fuel and junction meters. Any more than that amount has the opening stock's mixture, if
there is any.

**Whose it is.** For each component, opening stock lands first, from its wells in proportion to what
they hold, and pays no fuel. The rest of the products comes from this period's gas, in proportion to
what each field and well has left after fuel. What doesn't land is that well's closing stock. Each
product is divided by what each delivered, and owners are paid at this period's percentages.

The Field and Junction tables, and every balance and share in the JSON, then end with `opening` and
`closing`. The reading is the last of the measurements, of kind `line_stock`, and the JSON has
`closing_stock` just before `left_out`. A period without stock has none of these.

**Stock has these limits:**

- There's one stock, past every junction. Gas that's held in a branch counts as having passed the
  meters and compressors below it.
- The reading is believed. It isn't tested as a failed meter, and one that's far too low counts as very
  sure. A zero, for the whole reading or one component, is exact: only opening stock that didn't land
  then stays. So a dead gauge needs an estimate and a wide uncertainty, and not a 0.
- The mixture of a reading with no analysis is a guess, which is then trusted like an analysis. If the
  fields' mixture has changed since the line was filled, the guess can move what they're taken to have
  produced, so give the reading an analysis.

## Failed meters

Uncertainty is a percentage of the reading, so a meter that reads far too little would count as very
sure, and give its gas to the other fields. The period is refused, with the place and both figures, if:

- a field's meters together read less than a tenth of its well tests (rate times hours open), or
- a junction's meter reads above zero, and that reading plus all the fuel burned there and upstream
  is less than a tenth of what the fields behind it read (by their meters, or else their tests).

At a junction, leave the failed meter out, or give it a reading of 0, which is ignored. At a field,
replace the reading with an estimate and a wide uncertainty, or leave out all its `meters` and give
each flowing well's test a composition. If the meter is right and the wells were closed, correct
their `hours_open`.

That limit is the only test for a failed meter. Apart from the faint readings below, a meter that reads
a tenth or more is believed, and so is one that reads too much, or a dead one whose field's other meters
make up the tenth. Then it may be the measurements it overruled that are marked `suspect`, and not the
meter itself.

## Faint readings

A junction's meter may show less than a tenth of the kilograms of a component that the readings upstream
put there, after fuel and earlier meters. That part of its reading is ignored, like a zero, whether or
not it has an analysis. Exactly a tenth is believed. The whole reading still counts in the test for a
failed meter, for `suspect`, and in the weights for later meters.

## The allowance

A field that shows a little of a component shouldn't be paid for any amount of it that lands. So each
component that a field supplied has an allowance, which is its opening stock, plus ten times what the
fields together read of it (by their meters, or else their tests, to the nearest kilogram). The period
is refused if the products, after traces are left out, exceed that by more than a thousandth of all the
products' mass. Look for a field that was entered as closed, or an analysis that's wrong.

    terminal "Shore": 50,000 kg of "oil" landed, more than ten times the 10 kg that the fields read

Any other refusal comes first, and this one names the first such component. Up to that limit, the
fields that showed a component are still paid for all of it. Fuel and closing stock have no such limit.

## Traces and short stock

Each product, and each fuel with an analysis, is split into whole kilograms. If the components that no
field upstream supplied come to at least 1 kg, and together to at most a thousandth of that reading,
rounded up to a whole kilogram, they're left out of its analysis, and the rest is scaled to 100%. The
whole reading is still allocated. With more than that, or if the analysis shows no supplied component to
make it up, the period is refused.

Ashore, a component that no field supplied in this period still counts as supplied if the opening stock
holds some, and at least what all the products show. If it holds less, it all lands, and is divided
among the products by what each shows. Only a product's shortfall then counts toward its trace, and is
left out. What remains of the reading after that stock is split among its supplied components, by its
analysis.

Each component that lost a kilogram or more is reported after the tables: products first, then fuel,
each in the input's order, and then in the order of the components.

    Left out of "sales": 2 kg of "H2S"
    Left out of the fuel at "Hub": 1 kg of "H2S"

The library's result and the JSON always end with this list, as `left_out`. Each item has `site`,
`product` (absent for fuel), `component` and `kg`.

## Ties

Each share is rounded down, and the odd kilograms go to the largest remainders. In a tie, the kilogram
goes to whoever is listed first, with junctions before fields. For fuel, products and stock that lands,
it goes to the field with fewer junctions between it and shore, and then to the field that's listed
first. So reordering the period can move a few kilograms, though reordering the opening stock can't.

Analyses, the charging of fuel, stock that lands, products and owners' parts are divided exactly, at any
size. A discrepancy's shares, among inlets or wells, and the mixture of fuel with no analysis are worked
out in floating point. There, remainders that are less than half a millionth of a kilogram apart count
as tied, and ones that are a millionth apart never do. Beyond about a million tonnes of a component, in
one reading or one pipe, floats are too coarse to tell such a tie, and the kilogram may go to either side.

## Other limits

- A fuel meter that reads 0 is believed, and other fields then bear the loss. The gas that was really
  burned counts as a discrepancy, so it falls even on fields that never passed that compressor.
- Nothing checks the well tests of a field with no meter. If a rate is entered in tonnes, that field
  gets about a thousandth of its gas, and the others get the rest.
- A compressor can't burn the line's stock, so fuel with every field behind it shut in is refused.
- No one component may read over 100%, even if the composition's total is within 102%.

## What's proved and what's tested

The proofs show that every kilogram is accounted for, and goes only where it may. They don't show that
a field's or a well's share is the right size, or that a sound period is accepted. Those are only tested.

**These rules are proved** of every result that `allocate` returns, and src/rules.stet states them:

- At every junction, what flows in of each component equals what flows out plus the fuel. At the
  terminal, opening stock plus what arrives equals the products plus closing stock. No amount is
  negative.
- What leaves a field or a junction arrives at the place that its `flows_to` names, and nothing else
  arrives there.
- A field produces only components that its meters show, or with no meters, that its open wells' tests
  show. Of any other component, it gets no more than its opening stock. Which of its open wells gets a
  component is only tested.
- A closed well produces nothing. It gets no more than its opening stock, which never grows.
- Each compressor's whole fuel reading is charged, and only to fields and wells whose way to shore
  passes it.
- An exempt field pays none of a component at a compressor, unless the paying fields behind it have had
  all their production of that component burned, there or upstream.
- For every field, well and component, opening stock plus production equals fuel plus products plus
  closing stock, and the fuel is no more than the production.
- The fields add up exactly to each product's reading, and to the terminal's opening and closing stock.
- A field's wells add up to it: in what they produced, in each stock, at each compressor and in each
  product.
- Each well opens with just what the opening list gives it, and `closing_stock` lists just what it
  closed with. So if one period's list opens the next, no kilogram is lost, paid twice or moved to
  another well. Nothing checks that you gave it the right period's list.
- A period is allocated only if it has both a `stock` and an opening, or neither. The result shows
  stock only if it has both, and only the terminal's balance holds any.
- Each owner gets their percentage of each of a field's saleable products, to within a kilogram, and
  every one of those kilograms is traced to a well. An owner's total is the sum of those parts. Nobody
  is credited with a field that they don't own, or a product that isn't saleable.
- No field's or junction's meter has failed, by the limit under "Failed meters", and that check refuses
  no other period. It doesn't cover the meters for products, fuel or stock.
- No component's products exceed its allowance by more than the limit under "The allowance", and that
  check refuses no other period. Adding up what the fields read is only tested.
- If only the opening stock has a component, and the products' analyses show more, at least that whole
  stock lands. By the rules above, no well lands more than it held.
- If a product is analyzed as having more of a component than was allocated in it, and no field supplied
  any, `left_out` lists the difference, unless the opening stock covers all the products. It also lists
  all that a fuel's analysis shows of one that no field upstream supplied. The rules above still hold,
  so the whole reading is allocated. Turning an analysis into kilograms is only tested.

It's also proved that each amount is listed under the junction, field, well, compressor, product and
component that it was worked out for (src/books.stet), that whatever a field produced has an open well
to be traced to, and that the streams always hold enough to cover the fuel and the products.

**Some things are checked on every call.** It isn't proved that `allocate` never panics. The proportions for inlets,
wells and fuel with no analysis are worked out in floating point, and the sums above rest on a check
that they're in range and not all zero. Overflow, indexes and lookups by name are checked too, and so
is that there's a remainder for each odd kilogram. If one of these failed, the call would panic, and
give no answer.

**The rest is only tested:**

- Less certain measurements take more of a discrepancy. The tests compare each field's and well's
  kilograms of each component with a least-squares fit of all the measurements at once. Their random
  periods have different mixtures, fields with no meter, several wells and shares that stop at zero.
  The fit takes every composition as exact, even one that was left out and had to be assumed.
- The right amount stays in the line, by the same fit, and a stock reading with no analysis is given the
  mixture that's described above.
- Opening stock lands first, it and this period's gas land in proportion, and `closing_stock` is in
  order, with no zeros or repeats.
- Fuel and products are divided in proportion among fields and wells, as is any fuel that exempt fields
  have to pay, and an owner's part comes from all of a field's wells in proportion.
- Each product and each compressor's fuel has the composition that was stated, less any trace. Fuel with
  none has that of the gas which the readings put there.
- A short stock is divided among the products by what each shows, no more than a trace is left out, and
  `left_out` is in order and lists nothing else.
- The list of measurements is right, and so are its `suspect` marks. An independent audit of random
  periods checks this and the four points above, and checks the proved rules again, apart from that on
  failed meters.
- An odd kilogram goes where "Ties" says. The tests compare periods that have round numbers with the
  rule in exact arithmetic.
- The faint parts of a junction's reading are ignored. The fit above ignores the same ones.
- A junction's meter with no analysis is given the mixture that's described above. Behind such meters,
  one vague field's error leaves the sure fields within their uncertainty.
- An exemption changes no production, junction, measurement or refusal. The tests allocate random
  periods with and without exemptions, and compare them.
- A period with several faults is refused for the first of them, in the order that NOTES.md gives.
- An opening stock with a repeated entry is refused, and so is a stock that's over the limit.
- A sound period is accepted, and a period is refused only for a true reason.
- The input is read correctly, and the tables and the JSON are printed correctly.

## Time and memory

These figures were measured on a network of 1,000 fields, 10,000 wells, 200 compressors and 20
components. A period with stock was opened with the last period's whole JSON. Compressors in a row cost
the most, since each well then has a charge at every one below it.

| The network | Printing the tables | Printing `--json` |
|-|-|-|
| A branching tree | 0.6 seconds and 0.3 GB | 0.7 seconds and 0.3 GB |
| A branching tree, with stock | 1.5 seconds and 0.4 GB | 2 seconds and 0.4 GB |
| Compressors in a row | 3 to 4 seconds and 2.5 GB | 4 to 6 seconds and 3.1 GB |
| Compressors in a row, with stock | 4 to 7 seconds and 2.8 GB | 6 to 7 seconds and 3.4 GB |
