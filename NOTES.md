# Notes

## Rules that must always hold

1. At every junction, what's allocated in equals what's allocated out plus the fuel burned there,
   in whole kilograms of each component. At the terminal, opening stock plus what arrives equals the
   products plus closing stock.
2. A field never receives a component that it didn't supply, in this period or as opening stock.
3. A closed well produces nothing. It receives only its opening stock, which never grows.
4. A compressor's fuel is charged in full, and only to streams that passed through it. Opening stock
   pays none.
5. More of each discrepancy falls on the less certain measurements, and nobody's share is negative.
6. Every saleable kilogram goes to exactly one owner, by their share of the field, and is traced to
   a well.
7. A period with a failed meter, as README.md defines it, is never allocated.
8. Leaving out a trace, or what a short stock lacks, loses no kilogram of any reading and is always
   reported. If only the opening stock has a component, and the products show more, that stock all
   lands or the period is refused.
9. For every well and component, opening stock plus production equals fuel plus products plus
   closing stock, exactly, with nothing negative. So no well lands more stock than it held, and from
   period to period no kilogram is lost, paid twice or moved to another well.
10. An exempt field pays none of a component at a compressor, unless the paying fields have none of
    it left there. Who pays is all that an exemption decides: never what any field or well produced,
    any junction's figures, the list of measurements, or whether the period is refused.
11. A period whose products exceed a component's allowance, as README.md defines it, is never
    allocated.

## Other rules

- If a period has several faults, the reason given is the first of these: the input itself, the pipes,
  a failed meter, the opening stock, fuel with no gas to burn, each component in turn, the total closing
  stock, and an allowance. In its turn, a component is refused for a closing stock that's more than any
  pipe can carry, or else at the place nearest to shore where it has no source.
- If more than a trace arrives ashore, or is burned, that no field upstream supplied, the refusal
  gives the component, the place and the kilograms. Those don't count what another reading left out.
  Ashore, it also gives what the opening stock holds, if that's some but too little.
- If leaving out a trace or a shortfall scales another component, which no field supplied, up past the
  opening stock, the period is refused, with both figures.
- A short stock is divided by the whole kilograms that each product shows.
- For the allowance, what the fields read is added up and then rounded, with a half going up. Its
  refusal also gives the opening stock, if there's any of that component.
- If a field has meters, they alone speak for it in the pipeline. Its tests only divide its share
  among its wells, and show whether the meters have failed.
- The test for a failed meter is exact, and its message rounds well tests up to a whole kilogram. If
  several have failed, it names the first field, or else the first junction.
- A junction's meter with no analysis is given its mixture first, and then its faint components are
  ignored, including any that stopped at zero. The rest aren't scaled again.
- A component that's within a part in a trillion of a tenth isn't faint.
- A well with no analysis has its field's mixture, and not what the analyzed wells leave over. If a
  field gave 1,000 kg each of gas and oil, and one of its two equal wells was analyzed as all gas,
  that well gets 600 kg and the other 1,400 kg. No field's or owner's total depends on this.
- A tee with no meter and no fuel changes nobody's share, apart from rounding.
- A meter's uncertainty applies to each of its components alike. It has to be above 0% and at most
  100%. An analysis has no uncertainty of its own.
- If a junction meter's analysis shows a component that no field behind it supplied, that part of
  its reading is ignored, though it can still make the meter `suspect`.
- A field whose meters show a flow while every well was closed or tested dry is refused.
- If a field's meters show a component that none of its wells' own analyses does, it's traced to the
  flowing wells that have no analysis, or if there are none, to all the flowing wells.
- A compressor that burned more than its readings show is still charged in full, and the fields
  behind it are raised to cover that, which counts toward their part of any surplus.
- If fuel has no analysis, and reads more than the readings behind it leave, the excess has the
  mixture that the fields behind it supplied.
- If the stock reading has no analysis, there's no opening stock, and fuel used up all the readings,
  it has the mixture that the fields supplied.
- If the stock's analysis shows a component that no field supplied, just the opening stock that
  didn't land stays, though the difference can make the reading `suspect`.
- The opening stock that lands is rounded among all the wells at once. This period's gas is rounded
  among the fields, and then among each field's wells.
- Names are compared exactly. The terminal, junctions and fields all need different ones, while a
  well's only has to differ within its field. An unknown JSON member is refused, even in an entry
  of the opening stock. Only those beside `closing_stock` are ignored.
- An opening file that can be read, but isn't JSON or has no `closing_stock`, is refused with exit
  code 1. An entry of 0 kg is allowed, and is checked like any other.
- The billion-tonne limit is on the opening stock, on the reading, and on the closing stock as it's
  allocated, which the next period has to accept.
- The products and fuel together, and each field's meters together, are limited to a billion tonnes.
  A well test is limited to 10,000 tonnes an hour, and a well's time open to 100,000 hours.
- In the JSON output, a component with no kilograms is left out, and so is a compressor that charged
  nothing.
