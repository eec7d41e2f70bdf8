import ../model/rounding { Rounding }
import ./system { System }
import ./target { target_for }

// An additive table of whole amounts, with a term for the base and for each row and column.
pub fn system_of(table: [List<Int>]) -> System {
  var system = System(1 + table.size + table[0].size)
  for down, line in table {
    for across, amount in line {
      target = target_for(:additive, Rounding {}, amount) else panic("the amounts are small")
      system.add_row([0, 1 + down, 1 + table.size + across], target)
    }
  }

  system
}
