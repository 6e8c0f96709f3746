import ./period { max_tick }

fn mask(from: Tick, to: Tick) -> Correction { :mask(Period { from, to }) }

fn drift(from: Tick, to: Tick) -> Correction {
  :drift(Drift { period: Period { from, to }, first: 1, last: 2 })
}

fn despike(from: Tick, to: Tick) -> Correction {
  :despike(Despike { period: Period { from, to }, threshold: 100, reach: 50 })
}

test "a despike may overlap masks and drifts, but not another that's in force" {
  expect check_log([mask(0, 9), despike(5, 9), drift(0, 9), despike(0, 5)]) succeeds
  expect check_log([despike(5, 9), despike(0, 6)]) fails :overlap
  expect check_log([despike(5, 9), :retract(1), despike(0, 6)]) succeeds
  expect check_log([despike(5, 9), :retract(1), :retract(1)]) fails :not_in_force
}

test "the masks and drifts beside a period only affect it under a despike" {
  period = Period { from: 100, to: 200 }
  log = [mask(0, 110), drift(249, 300), drift(300, 400), despike(200, max_tick)]
  expect Plan.of(log).affecting(period) == Plan.of([mask(100, 110)])
  expect Plan.of(log + [despike(0, 101)]).affecting(period)
    == Plan.of([mask(50, 110), drift(249, 300), despike(0, 101)])
}
