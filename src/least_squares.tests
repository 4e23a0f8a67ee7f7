// A slow model of rule 5. It knows nothing of working backward: it writes down every measurement at
// once, and moves gas from one source to another for as long as that makes them fit better.
import ./allocation { Allocation }
import ./lookups { entry, held, kg, route }
import ./period { Field, Period }
import ./readings { Measured, after_fuel, field_measurements, meter_reading, stock_reading }
import ./readings { well_readings }

// Some of the sources, with the least that they can have given between them, and what a measurement
// says that they gave. A source is the stream at one field meter, or a well.
type Group { counts: List<Bool>, least: F64, measured: Measured }

// Checks each field's and each well's kilograms of each component. The fuel and what landed come
// from the allocation, since the audit checks those. So does what arrived, once the closing stock
// has been checked.
pub fn expect_best_fit(period: Period, allocation: Allocation) {
  for c, component in period.components {
    closing = held(entry(allocation.junctions, period.terminal.name).closing, component.name)
    expect (F64(closing) - fit_closing(period, allocation, c)).abs() < 0.51

    for f, best in fit_fields(period, allocation, c) {
      field = period.fields[f]
      share = entry(allocation.fields, field.name)
      produced = kg(share.total.produced, component.name)

      // Each junction on the way rounds by less than a kilogram.
      expect (F64(produced) - best).abs() < F64(route(period, field).size)

      for w, best_of_well in fit_wells(period, field, c, produced) {
        well = entry(share.wells, field.wells[w].name)
        expect (F64(kg(well.produced, component.name)) - best_of_well).abs() < 1.0
      }
    }
  }
}

// Every source of one component, with its field, and amounts for them that give what arrived.
type Sources {
  readings: List<Measured>,
  field_of: List<Int>,
  groups: List<Group>,
  start: List<F64>,
}

fn write_down(period: Period, allocation: Allocation, c: Int) -> Sources {
  component = period.components[c].name
  var readings = List<Measured>(), field_of = List<Int>()
  for f, field in period.fields {
    for measurement in field_measurements(period, field) {
      readings.push(measurement[c])
      field_of.push(f)
    }
  }

  var groups = one_by_one(readings), start = List.filled(readings.size, 0.0)
  inflows = entry(allocation.junctions, period.terminal.name).inflows
  arrived = inflows.values().sum(masses => kg(masses, component))
  give(edit start, readings, List.filled(readings.size, true), arrived)

  for junction in period.junctions {
    counts = field_of.map(f => route(period, period.fields[f]).has(junction.name))
    burned = kg(entry(allocation.junctions, junction.name).fuel, component)
    give(edit start, readings, counts, burned)

    // The fields behind a junction produced what left it, and all that was burned up to there.
    least = F64(fuel_up_to(period, allocation, junction.name, component))
    meter = meter_reading(period, junction, after_fuel(period, allocation, junction))[c]
    groups.push(Group { counts, least, measured: Measured { ..meter, kg: meter.kg + least } })
  }

  Sources { readings, field_of, groups, start }
}

fn fit_fields(period: Period, allocation: Allocation, c: Int) -> List<F64> {
  Sources { readings, field_of, groups, start } = write_down(period, allocation, c)
  var produced = List.filled(period.fields.size, 0.0)
  for i, amount in improve(start, readings, groups) { produced[field_of[i]] += amount }
  produced
}

// The line keeps all that the sources gave, beyond the fuel and what the products need of them. So
// their total can change, which is modeled by one more source that nothing measures.
fn fit_closing(period: Period, allocation: Allocation, c: Int) -> F64 {
  component = period.components[c].name
  terminal = entry(allocation.junctions, period.terminal.name)
  unlanded = held(terminal.opening, component) - kg(terminal.outflow, component)
  stock = stock_reading(period, allocation)[c]
  if not stock.is_seen() { return F64(max(unlanded, 0)) }

  var sources = write_down(period, allocation, c)
  count = sources.readings.size
  needed = F64(fuel_up_to(period, allocation, period.terminal.name, component) - unlanded)
  sources.groups.push(Group {
    counts: List.filled(count, true),
    least: needed,
    measured: Measured { ..stock, kg: stock.kg + needed },
  })

  for edit group in sources.groups { group.counts.push(false) }
  sources.readings.push(Measured { kg: 0.0, variance: F64.infinity() })
  sources.start.push(0.0)
  improve(sources.start, sources.readings, sources.groups)[..count].sum() - needed
}

fn fit_wells(period: Period, field: Field, c: Int, produced: Int) -> List<F64> {
  readings = well_readings(period, field, c)
  var start = List.filled(readings.size, 0.0)
  give(edit start, readings, List.filled(readings.size, true), produced)
  improve(start, readings, one_by_one(readings))
}

fn fuel_up_to(period: Period, allocation: Allocation, name: Str, component: Str) -> Int {
  feeders = period.junctions.filter(junction => junction.flows_to == name)
  kg(entry(allocation.junctions, name).fuel, component)
    + feeders.sum(feeder => fuel_up_to(period, allocation, feeder.name, component))
}

fn one_by_one(readings: [Measured]) -> List<Group> {
  List.filled_by(readings.size, i => {
    Group { counts: List.filled_by(readings.size, j => i == j), least: 0.0, measured: readings[i] }
  })
}

// Puts all of an amount on the first source that could have given it.
fn give(edit amounts: List<F64>, readings: [Measured], counts: [Bool], amount: Int) {
  if amount == 0 { return }
  for i, reading in readings {
    if not (counts[i] and reading.is_seen()) { continue }
    amounts[i] += F64(amount)
    return
  }

  panic("{amount} kg has no source")
}

// Makes every move that helps, in ever smaller steps. They're powers of two, so sums stay exact.
// The misfit is convex and the groups are nested, so where no move helps, it's the least there is.
fn improve(take amounts: List<F64>, readings: [Measured], groups: [Group]) -> List<F64> {
  sources = List.filled_by(readings.size, i => i).filter(i => readings[i].is_seen())
  var totals = groups.map(group => sources.sum(i => if group.counts[i] { amounts[i] } else { 0.0 }))
  var step = 1.0
  while step < amounts.sum() { step *= 2.0 }

  while step > 0.0005 {
    var moved = false
    for from in sources {
      for to in sources {
        if not helps(groups, totals, from, to, step) { continue }
        amounts[from] -= step
        amounts[to] += step
        for g, group in groups { totals[g] += group.change(from, to, step) }
        moved = true
      }
    }

    if not moved { step /= 2.0 }
  }

  amounts
}

fn Group.change(self, from: Int, to: Int, step: F64) -> F64 {
  F64(Int(@counts[to]) - Int(@counts[from])) * step
}

// Whether a move is allowed, and lowers the sum of each error's square over its variance.
fn helps(groups: [Group], totals: [F64], from: Int, to: Int, step: F64) -> Bool {
  var growth = 0.0
  for g, group in groups {
    if group.counts[from] == group.counts[to] { continue }
    change = group.change(from, to, step)
    if totals[g] + change < group.least { return false }
    if group.measured.is_seen() {
      growth += change * (totals[g] + change / 2.0 - group.measured.kg) / group.measured.variance
    }
  }

  growth < 0.0
}
