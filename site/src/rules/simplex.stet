// The simplex method, which shares out limited things among uses whose amounts needn't be whole. It
// works in floats, so what it finds is only ever a proposal.

// Something that there's `room` for so much of, and what one unit of each amount `uses` of it.
pub data Constraint { uses: List<F64>, room: F64 }

// Anything smaller than this is taken for a rounding error.
pub const noise = 1e-7

// The amounts, none below 0, that gain the most. No room may be negative, and whatever gains has to
// use something.
pub fn best_amounts(gains: [F64], constraints: [Constraint]) -> List<F64> {
  // After the amounts' columns, each constraint has one for the room that it leaves unused. Each
  // row solves for one column, and at first that's its own.
  var rows = List<Constraint>(), solved_for = List<Int>()
  for at, Constraint { uses, room } in constraints {
    unused = List.filled_by(constraints.size, other => if other == at { 1.0 } else { 0.0 })
    rows.push(Constraint { uses: uses + unused, room })
    solved_for.push(gains.size + at)
  }

  var margins = Constraint { uses: gains + List.filled(constraints.size, 0.0), room: 0.0 }

  // Taking the first column that gains, and the first of any that tie to make way, never goes round
  // in a circle. That's Bland's rule.
  loop {
    column = margins.uses.find_where(margin => margin > noise) else break
    tightest = tightest_row(rows, solved_for, column) else panic("whatever gains uses something")
    pivot = rows[tightest].scaled_to_one(column)
    for edit row in rows { row.eliminate(column, pivot) }
    margins.eliminate(column, pivot)
    (rows[tightest], solved_for[tightest]) = (pivot, column)
  }

  List.filled_by(gains.size, column => if solved_for.find(column) is some(at) {
    rows[at].room
  } else {
    0.0
  })
}

// The row whose room would run out first as this column grew.
fn tightest_row(rows: [Constraint], solved_for: [Int], column: Int) -> Int? {
  var tightest: Int? = none, least = 0.0
  for at, row in rows {
    if row.uses[column] <= noise { continue }
    reach = row.room / row.uses[column]
    if tightest is some(other)
        and (reach > least or (reach == least and solved_for[at] > solved_for[other])) {
      continue
    }

    (tightest, least) = (some(at), reach)
  }

  tightest
}

fn Constraint.scaled_to_one(self, column: Int) -> Constraint {
  Constraint { uses: @uses.map(used => used / @uses[column]), room: @room / @uses[column] }
}

fn Constraint.eliminate(edit self, column: Int, pivot: Constraint) {
  times = @uses[column]
  if times == 0.0 { return }
  for at, edit used in @uses { used -= times * pivot.uses[at] }
  @room -= times * pivot.room
}

pub fn dot(one: [F64], other: [F64]) -> F64 {
  var total = 0.0
  for at, each in one { total += each * other[at] }
  total
}
