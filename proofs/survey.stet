// Why the survey ends with the first of the greatest energies.

part of survey

spec fn is_recorded(before: [F64], energies: [F64], at: Size, row: Row) -> Bool {
  energies.size == before.size and every level, energy in energies {
    identical(energy, if level / lanes == at { F64(row[level % lanes]) } else { before[level] })
  }
}

// After a row is recorded, the one to choose is either its best lane or the one chosen before.
proof fn keeps_the_best(
  before: [F64],
  energies: [F64],
  best: Size,
  most: F32,
  at: Size,
  row: Row,
  lane: Lane,
) {
  require is_first_greatest(before, best), before[best] == F64(most), flight.is_energy(most)
  require best < at * lanes or (best == 0 and most == 0.0)
  require is_recorded(before, energies, at, row), rows.is_first_greatest(row, lane)
  require every other in 0..lanes { flight.is_energy(row[other]) }
  claim if row[lane] > most {
    at * lanes + lane >= energies.size or is_first_greatest(energies, at * lanes + lane)
  } else {
    is_first_greatest(energies, best) and energies[best] == F64(most)
  }

  prove every other in 0..lanes { 0.0 <= F64(row[other]) <= F64(row[lane]) }
  prove every other in 0..lane { F64(row[other]) < F64(row[lane]) } by {
    widening_keeps_order(row[other], row[lane])
  }

  if row[lane] > most {
    prove F64(row[lane]) > F64(most)
  } else {
    prove F64(row[lane]) <= F64(most)
  }
}

proof fn widening_keeps_order(less: F32, more: F32) {
  require 0.0 <= less <= 1e36, 0.0 <= more <= 1e36
  claim if less < more { F64(less) < F64(more) }
}
