// Arithmetic on vectors of the same size.

pub fn dot(a: [F64], b: [F64]) -> F64 {
  var total = 0.0
  for i, x in a { total += x * b[i] }
  total
}

pub fn add_times(edit total: [F64], times: F64, vector: [F64]) {
  for i, x in vector { total[i] += times * x }
}
