# Reviews

## 2027-01-09, at 0952ed1

One small bug, in ties. No kilogram was lost or invented, and nothing panicked.

### What was tried

- 9,000 random periods against a model of README.md and NOTES.md in exact fractions: every field's and
  well's production, and which periods are refused. They had junction meters, fuel, stock and
  exemptions. The 6,000 with realistic or extreme numbers matched to the kilogram, apart from 4 that
  were refused for a failed meter or a limit, which the model leaves out. Of the 3,000 with round
  numbers, where ties are common, 209 differed: 208 by 1 or 2 kg, and one by 4 kg.
- 4,000 periods for the proportions of fuel, exemptions, stock that lands and products, by field. 30,000
  with readings at zero, at a millionth or at the limits, for panics.
- Repeated members, nulls, odd numbers and names, files cut short or doubled, bad opening files, a full
  disk, and one period's output as the next one's opening. README.md's library example compiles.
- 50,000 fields, 50,000 metered junctions in a row, 20,000 wells in a field, 500 components, 1,000
  products and 10,000 compressors. The slowest was the last, at 3 seconds.

### Bug: an exact tie doesn't always go to whoever is listed first

NOTES.md says that an odd kilogram goes "in a tie to whoever is listed first". At worst, a sound period
is refused:

    {"components": [{"name": "gas"}, {"name": "oil"}, {"name": "H2S"}],
     "terminal": {"name": "Shore", "products": [{"name": "sales", "kg": 5000,
       "composition": {"mass_percent": {"gas": 59.89, "oil": 40, "H2S": 0.11}}}]},
     "fields": [{"name": "A", "flows_to": "Shore", "owners": {"Ann": 100}, "wells": [
       {"name": "A1", "hours_open": 10, "test": {"kg_per_hour": 500, "uncertainty_percent": 1,
        "composition": {"mass_percent": {"gas": 60, "oil": 40}}}}]}]}

- **Right answer:** the product is 2,994.5 kg of gas, 2,000 of oil and 5.5 of H2S. Gas is listed first,
  so it gets the odd kilogram. The 5 kg of H2S is a thousandth, so it's left out, and Ann gets 5,000 kg.
  That's just what the program does if the product is 99.89% gas and 0.11% H2S.
- **What it did:** exit code 1, with `6 kg of "H2S" was measured here, but no field upstream supplied any`.

More often, a kilogram goes to the wrong owner. A reads 1,000 kg ± 3%, B reads 1,000 kg ± 1%, both flow
to shore, and 1,995 kg of their one gas lands.

- **Right answer:** the loss is shared 9 to 1, which leaves 995.5 and 999.5 kg. With A listed first,
  that's 996 and 999.
- **What it did:** 995 and 1,000, whichever was listed first.

### For the owner to decide

These follow README.md or NOTES.md, so they aren't counted as bugs, but each could cost someone gas.
The first five can happen with nothing marked `suspect`.

1. **An exempt field pays fuel.** This is NOTES.md's open question, and the ticket says "pays no fuel".
   Exempt A sends 100,000 kg with 10% CO2, B sends 100,000 kg with none, and their compressor burns
   10,000 kg with no analysis. A pays 500 kg, though B has 90,500 kg of gas left. An exempt field that's
   alone behind a compressor pays all of its fuel. Only the fuel column shows it.
2. **An old opening file pays its stock again.** Nothing says which period a file closed. Monday's
   output, from README.md, was given to a later day on which East read 10,000 kg, 10,000 kg landed and
   the line held 400 kg. West, still shut in, was paid for its 200 kg a second time, at East's cost.
3. **A stock gauge that reads 0 is believed.** A reads 100,000 kg ± 1% and B 100,000 kg ± 5%, each opens
   with 2,000 kg, and 200,000 kg lands. With the gauge dead at 0, all 4,000 kg of stock is gone, and B's
   production is cut by 3,846 kg.
4. **Stock with no analysis moves production, even in steady flow.** It's enough that the line holds more
   liquid than the flow does. A sends 100,000 kg of gas and B 100,000 kg of oil, both ± 2%, and just
   that lands. The line opens with A's 3,500 kg and B's 6,500 kg, and still reads 10,000 kg ± 1%. A is
   credited with 1,499 kg more than it read, and B with 1,499 kg less.
5. **A junction meter with no analysis can shield vague fields.** A (gas) and B (oil) each read
   100,000 kg ± 10%, behind a meter of 200,000 kg ± 0.1%. C (oil) and D (gas) each read 100,000 kg ± 1%,
   and flow straight to shore. 200,900 kg of gas and 199,100 kg of oil land. C loses 891 kg and B only 9,
   though errors in A and B would explain it all.
6. **Stock can't be written off.** With every field shut in, nothing landed and a stock reading of 0,
   A's 1,000 kg stays on the books, and the reading is marked `suspect`. In the next period A, still shut
   in, is paid 1,000 kg out of B's gas, with no mark. A blowdown has to be entered as a product that
   isn't saleable.
7. **Stock that's a little short doesn't land at all.** Shut-in B has 5,000 kg of oil in the line, and no
   one else supplies oil. If an oil product reads 5,010 kg, the period is refused. If that oil is a trace
   in a 10,005,010 kg product, it's reported as left out, A is paid for it as gas, and B gets nothing.
8. **A meter that reads a tenth is believed.** A's meter reads 100 kg against well tests of 1,000 kg, B is
   tested at 1,000 kg, and 2,000 kg lands. A gets 100 kg and B 1,900. Both well tests are marked
   `suspect`, and the meter isn't. One dead meter of a field's two has the same kind of effect.

## 2027-01-09, second review, at db08e5e

No new bug. The bug in ties, above, is still there.

### What was tried

The first review stopped at production and at fields' shares, so this one followed the gas further.

- 12,000 random periods, with mixtures by mass or by moles, exemptions, stock and traces. Each well's
  fuel, products and closing stock, each owner's part of each well, and `left_out` were all within 3 kg
  of a model. Every `suspect` mark matched it, and the owner, field and junction tables matched the
  JSON. The 86 that were refused had a field meter at 0, or a trace as in case 14 below.
- A third of those were built from a known answer with no errors, and gave it back within 3 kg.
  Shuffling the lists moved no production, and at most 4 kg of an owner's product. Adding empty tees, or
  junction meters and fuel of 0, moved nothing.
- Six years of daily periods with shut-ins, each opened by the last one's output. No kilogram was lost,
  no day was refused, and each field's year was within about 0.1% of the truth.
- 2,000 periods with no exempt field gave the same bytes as the build from before the ticket.
- Files through links and pipes, a byte-order mark, UTF-16, closed input and output, members repeated by
  an escape, deep nesting, and names with quotes, control characters or other scripts.
- 5,000 owners of 200 wells, 50,000 meters in a field, and a trunk line of 5,000 metered fields, each
  under a second. README.md's largest network, with stock and its 200 compressors in a row, takes 4
  seconds and 3 GB, where README.md says one second. Its 500 MB of JSON still opens the next period.

### For the owner to decide

These go on from the list above, and also follow README.md or NOTES.md. Cases 9 to 13 happen with nothing
marked `suspect`.

9. **A fuel meter that reads 0 is believed.** A reads 100,000 kg and B 1,000,000 kg, both ± 1%. Only A
   passes the compressor, which burns 3,000 kg, and 1,097,000 kg lands. With the fuel meter dead at 0, B
   loses 2,970 kg and A only 30. So B pays for a compressor that it never passed.
10. **Nothing checks the tests of a field with no meter.** A's meter reads 1,000,000 kg ± 1%, B's one well
    gives 500 kg an hour for 10 hours, and 1,005,000 kg lands. If B's rate is entered in tonnes, as 0.5,
    B gets 5 kg and A the rest. If it's 0, B gets nothing, and its open well isn't among the measurements.
11. **A faint component in a junction's analysis overrules the fields.** A and B each read 100,000 kg ± 1%
    with 0.5% oil, and 199,000 kg of gas and 1,000 kg of oil land. A passes a meter of 100,000 kg ± 1%. If
    its analysis shows no oil, each gets 500 kg of oil. If it shows 0.01%, A gets 10 kg and B 990.
12. **The faintest supply lets a field take any amount.** A reads 10,000,000 kg ± 1% of gas. That lands,
    with 50,000 kg of oil from a field that was wrongly entered as closed. The period is rightly refused.
    But if A's analysis shows 0.0001% oil, which is 10 kg, A is paid for all 50,000 kg.
13. **Stock goes with the field when it's sold.** A closes with 5,000 kg in the line, and changes hands.
    In the next period the buyer is paid for all of it, and the seller, who produced it, gets none.
14. **A trace in a small reading refuses the whole period.** No field shows H2S, and the gas ashore has
    0.06%. That's left out of 10,000,000 kg of sales. But in a 900 kg flare it rounds to 1 kg, which is
    over a thousandth. No reading under 1,000 kg can have a trace left out.
15. **Fuel can hide a dead junction meter.** A and B each read 100,000 kg ± 1%, and 190,000 kg lands. A's
    compressor burns 10,000 kg, and its outlet meter reads 1 kg ± 1%. The fuel alone makes up the tenth,
    so the meter is believed: A's owners get 1 kg, and B's get 189,999. Both fields are marked `suspect`,
    and the meter isn't. With 9,000 kg of fuel, the period is refused.
16. **A compressor can't idle on the line's gas.** A is shut in with 5,000 kg of stock, and its compressor
    still burns 50 kg. The period is refused, so B, which flowed as usual, isn't paid either.
17. **No one component may read over 100%.** A total of up to 102% is scaled, so 100% gas with 0.5% N2 is
    accepted. But 100.2% with 0.3% is refused, and so is a pure stream that reads 100.4%.
