# Notes

## Open questions about the spec

- **What if something arrives ashore, or is burned, that no field supplied?** It can't both balance
  and stay away from fields that didn't supply it. The period is refused, with the component and
  the place. Gas that's held in the pipe from one period to the next isn't modeled.
- **Are the shore and fuel meters uncertain too?** They're taken as exact, since what was sold and
  what was burned are the amounts that have to be divided.
- **Can a stream split, as around a compressor?** No. Every field and junction flows to one place,
  and there's one terminal.
- **Does a well test count against a field's own meter?** No. If a field has meters, they alone
  speak for it in the pipeline, and its tests only divide its share among its wells.

## Rules that must always hold

1. At every junction, what's allocated in equals what's allocated out plus the fuel burned there,
   in whole kilograms of each component.
2. A field never receives a component that it didn't supply.
3. A closed well receives nothing.
4. A compressor's fuel is charged in full, and only to streams that passed through it.
5. More of each discrepancy falls on the less certain measurements, and nobody's share is negative.
6. Every saleable kilogram goes to exactly one owner, by their share of the field, and is traced to
   a well.
