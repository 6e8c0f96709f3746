// A plain model of rainflow counting, for other tests to compare with. It follows the words of ASTM
// E1049, section 5.4.4, which is a different method from the server's.

// A cycle, by the values of its two turning points.
pub data Swing { from: Int, to: Int, is_whole: Bool }

pub fn swings(record: [Int?]) -> List<Swing> {
  var found = List<Swing>(), run = List<Int>()
  for reading in record {
    if reading is some(value) {
      run.push(value)
    } else {
      found.append(count_run(run))
      run.clear()
    }
  }

  found + count_run(run)
}

// Returns the range of each half cycle, in rising order. A whole cycle is listed twice.
pub fn half_cycle_ranges(record: [Int?]) -> List<Int> {
  swings(record)
    .flat_map(it => List.filled(if it.is_whole { 2 } else { 1 }, (it.to - it.from).abs()))
    .sorted()
}

fn peaks_and_valleys(run: [Int]) -> List<Int> {
  var values = copy run, turns = List<Int>()
  values.dedup()
  for i, value in values {
    is_end = i == 0 or i == values.size - 1
    if is_end or (value > values[i - 1]) == (value > values[i + 1]) { turns.push(value) }
  }

  turns
}

fn count_run(run: [Int]) -> List<Swing> {
  var found = List<Swing>(), points = List<Int>()
  for point in peaks_and_valleys(run) {
    points.push(point)
    while points.size >= 3 {
      n = points.size
      x = (points[n - 1] - points[n - 2]).abs()
      y = (points[n - 2] - points[n - 3]).abs()
      if x < y { break }
      if n == 3 {  // Range Y contains the starting point.
        found.push(Swing { from: points[0], to: points[1], is_whole: false })
        _ = points.remove(0)
      } else {
        found.push(Swing { from: points[n - 3], to: points[n - 2], is_whole: true })
        points.remove_range(n - 3, n - 1)
      }
    }
  }

  for i in 1..points.size {
    found.push(Swing { from: points[i - 1], to: points[i], is_whole: false })
  }

  found
}

// This is the standard's own example.
expect half_cycle_ranges([-2, 1, -3, 5, -1, 3, -4, 4, -2]) == [3, 4, 4, 4, 6, 8, 8, 9]
