// Shows that rows with the model's odds total one.
part of distribution

proof fn rows_add_up(rows: [Row], count: Int, trial: Trial) {
  require cover_frames(rows, count), every row in rows { row.has_odds_of(trial) }
  claim add_up(rows)

  prove every index, row in rows {
    if index == 0 {
      row.totals(1, 1)
    } else {
      row.totals(rows[index - 1].lasting.top(), rows[index - 1].lasting.bottom())
    }
  } by {
    spec ways = reaching_ways(trial, row.first, row.last)
    spec all = model.all_ways(trial, row.last)
    reaching_a_row(trial, row.first, row.last)
    if index > 0 {
      above = rows[index - 1].lasting
      fraction.equal_in_turn(
        above.top(),
        above.bottom(),
        model.lasting_ways(trial, row.first - 1),
        model.all_ways(trial, row.first - 1),
        ways,
        all,
      )
    }
  }
}

// The ways to stall in a row or last through it.
spec fn reaching_ways(trial: Trial, first: Int, last: Int) -> Int {
  model.delayed_between(trial, first, last) + model.lasting_ways(trial, last)
}

// A burst that reaches a row either stalls in it or lasts through it.
proof fn reaching_a_row(trial: Trial, first: Int, last: Int) {
  spec ways = reaching_ways(trial, first, last)

  require 1 <= first <= last

  claim if first == 1 {
    ways == model.all_ways(trial, last)
  } else {
    ways * model.all_ways(trial, first - 1)
      == model.lasting_ways(trial, first - 1) * model.all_ways(trial, last)
  }

  decreases last

  if last > 1 {
    prove ways == reaching_ways(trial, first, last - 1) * model.period_ways(trial)
  }

  if last > first { reaching_a_row(trial, first, last - 1) }
}
