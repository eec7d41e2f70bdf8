import ./helpers { system_of }
import ./rough_fit { rough_fit }

test "rows that least squares misses are met by using the room that rounding leaves" {
  // This is 0.45 more in the first row and in the first column, rounded.
  system = system_of([[1, 0, 0, 0], [0, 0, 0, 0], [0, 0, 0, 0], [0, 0, 0, 0]])
  var values = List.filled(9, 0.0)
  center(system, system.all_rows(), edit values)
  expect system.hits(values).size == 15
  exact_fit(system, edit values)
  expect system.hits(values).size == 16
}

test "only one row is given up when it's just out of reach" {
  system = system_of([[2, 0, 0], [0, 0, 0], [0, 0, 0]])
  var values = rough_fit(system, [1.0; 9])
  expect not meet(system, system.all_rows(), Set(), edit values)
  exact_fit(system, edit values)
  expect system.hits(values) == [1, 2, 3, 4, 5, 6, 7, 8]
}
