// The proofs take each saved summary to be what this build would work out. So a change that alters
// one, such as another rule for ties or a larger `max_events`, leaves every claim true, and gives
// wrong counts from a server's old files. If a test here fails, that change also has to work out
// every saved summary again (`stet doc STORE-MIGRATIONS`).
import ./corrections { Drift }

test "a block's summary is the one that earlier builds saved" {
  block = Block { start: 0, readings: [9, 0, 5, 0, 5, 5, 2, 9, 7, 4, none, 4, 4, 4] }
  plan = Plan.of([
    :mask(Period { from: 8, to: 9 }),
    :drift(Drift { period: Period { from: 11, to: 14 }, first: 0, last: -1 }),
  ])

  summary = BlockSummary.of(block, block.span(), plan.affecting(block.span()))
  expect summary.plan == plan and summary.repaired == 0
  expect (summary.readings, summary.masked) == (13, 1)
  expect summary.counts.map(count => (count.range, count.cycles)) == [(5, 1), (3, 1)]
  expect summary.largest.map(cycle => (cycle.from.tick, cycle.to.tick)) == [(2, 3), (5, 6)]
  expect summary.unmatched.map(sample => sample.map(point => (point.tick, point.value)))
    == [(0, 9), (1, 0), (7, 9), none, (9, 4), none, (11, 4), (13, 5)]
}

expect max_events == 100
