# Reviews

## 2027-01-09, at 0952ed1

One small bug, in ties. No kilogram was lost or invented, and nothing panicked.

### What was tried

- 9,000 random periods against a model of README.md and NOTES.md in exact fractions: every field's and
  well's production, and which periods are refused. They had junction meters, fuel, stock and
  exemptions. The 6,000 with realistic or extreme numbers matched to the kilogram, apart from 4 that
  were refused for a failed meter or a limit, which the model leaves out. Of the 3,000 with round
  numbers, where ties are common, 209 differed: 208 by 1 or 2 kg, and one by 4 kg.
- 4,000 periods for the proportions of fuel, exemptions, stock that lands and products, by field. 30,000
  with readings at zero, at a millionth or at the limits, for panics.
- Repeated members, nulls, odd numbers and names, files cut short or doubled, bad opening files, a full
  disk, and one period's output as the next one's opening. README.md's library example compiles.
- 50,000 fields, 50,000 metered junctions in a row, 20,000 wells in a field, 500 components, 1,000
  products and 10,000 compressors. The slowest was the last, at 3 seconds.

### Bug: an exact tie doesn't always go to whoever is listed first

NOTES.md says that an odd kilogram goes "in a tie to whoever is listed first". At worst, a sound period
is refused:

    {"components": [{"name": "gas"}, {"name": "oil"}, {"name": "H2S"}],
     "terminal": {"name": "Shore", "products": [{"name": "sales", "kg": 5000,
       "composition": {"mass_percent": {"gas": 59.89, "oil": 40, "H2S": 0.11}}}]},
     "fields": [{"name": "A", "flows_to": "Shore", "owners": {"Ann": 100}, "wells": [
       {"name": "A1", "hours_open": 10, "test": {"kg_per_hour": 500, "uncertainty_percent": 1,
        "composition": {"mass_percent": {"gas": 60, "oil": 40}}}}]}]}

- **Right answer:** the product is 2,994.5 kg of gas, 2,000 of oil and 5.5 of H2S. Gas is listed first,
  so it gets the odd kilogram. The 5 kg of H2S is a thousandth, so it's left out, and Ann gets 5,000 kg.
  That's just what the program does if the product is 99.89% gas and 0.11% H2S.
- **What it did:** exit code 1, with `6 kg of "H2S" was measured here, but no field upstream supplied any`.

More often, a kilogram goes to the wrong owner. A reads 1,000 kg ± 3%, B reads 1,000 kg ± 1%, both flow
to shore, and 1,995 kg of their one gas lands.

- **Right answer:** the loss is shared 9 to 1, which leaves 995.5 and 999.5 kg. With A listed first,
  that's 996 and 999.
- **What it did:** 995 and 1,000, whichever was listed first.

### For the owner to decide

These follow README.md or NOTES.md, so they aren't counted as bugs, but each could cost someone gas.
The first five can happen with nothing marked `suspect`.

1. **An exempt field pays fuel.** This is NOTES.md's open question, and the ticket says "pays no fuel".
   Exempt A sends 100,000 kg with 10% CO2, B sends 100,000 kg with none, and their compressor burns
   10,000 kg with no analysis. A pays 500 kg, though B has 90,500 kg of gas left. An exempt field that's
   alone behind a compressor pays all of its fuel. Only the fuel column shows it.
2. **An old opening file pays its stock again.** Nothing says which period a file closed. Monday's
   output, from README.md, was given to a later day on which East read 10,000 kg, 10,000 kg landed and
   the line held 400 kg. West, still shut in, was paid for its 200 kg a second time, at East's cost.
3. **A stock gauge that reads 0 is believed.** A reads 100,000 kg ± 1% and B 100,000 kg ± 5%, each opens
   with 2,000 kg, and 200,000 kg lands. With the gauge dead at 0, all 4,000 kg of stock is gone, and B's
   production is cut by 3,846 kg.
4. **Stock with no analysis moves production, even in steady flow.** It's enough that the line holds more
   liquid than the flow does. A sends 100,000 kg of gas and B 100,000 kg of oil, both ± 2%, and just
   that lands. The line opens with A's 3,500 kg and B's 6,500 kg, and still reads 10,000 kg ± 1%. A is
   credited with 1,499 kg more than it read, and B with 1,499 kg less.
5. **A junction meter with no analysis can shield vague fields.** A (gas) and B (oil) each read
   100,000 kg ± 10%, behind a meter of 200,000 kg ± 0.1%. C (oil) and D (gas) each read 100,000 kg ± 1%,
   and flow straight to shore. 200,900 kg of gas and 199,100 kg of oil land. C loses 891 kg and B only 9,
   though errors in A and B would explain it all.
6. **Stock can't be written off.** With every field shut in, nothing landed and a stock reading of 0,
   A's 1,000 kg stays on the books, and the reading is marked `suspect`. In the next period A, still shut
   in, is paid 1,000 kg out of B's gas, with no mark. A blowdown has to be entered as a product that
   isn't saleable.
7. **Stock that's a little short doesn't land at all.** Shut-in B has 5,000 kg of oil in the line, and no
   one else supplies oil. If an oil product reads 5,010 kg, the period is refused. If that oil is a trace
   in a 10,005,010 kg product, it's reported as left out, A is paid for it as gas, and B gets nothing.
8. **A meter that reads a tenth is believed.** A's meter reads 100 kg against well tests of 1,000 kg, B is
   tested at 1,000 kg, and 2,000 kg lands. A gets 100 kg and B 1,900. Both well tests are marked
   `suspect`, and the meter isn't. One dead meter of a field's two has the same kind of effect.
