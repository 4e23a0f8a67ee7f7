// Refuses a period that landed far more of a component than the fields read. It came from somewhere
// else, and any field that showed a little of it would be paid for it all.
import ./allocation { is_allowed }
import ./period { Period }
import ./problem { Problem, place }
import ./stock { Opening }
import ./supply { total_read }

// `landed` has what's in the products of each component, after traces are left out.
pub fn check_allowances(period: Period, opening: Opening, landed: [Int]) {
  proved require landed.size == period.components.size
  claim succeeds == every c, kg in landed { is_allowed(period, opening.holdings, c, kg) }

  read_kg = total_read(period)
  margin = period.terminal.products.sum(product => product.kg) / 1000
  for c, component in period.components {
    opening_kg = opening.total_kg(component.name)
    if landed[c] > opening_kg + 10 * read_kg[c] + margin {
      fail Problem {
        place: place("terminal", period.terminal.name),
        fault: :over_allowance(component.name, landed[c], read_kg[c], opening_kg),
      }
    }
  }
}
