// Damage tables, which say how much damage one cycle of each strain range does.

const max_rows = 4_096

// A cycle whose range is at least `range`, and below the next row's, does this much damage. The
// units are the engineer's own.
pub data Row { range: Int, damage: Int } where range >= 1 and damage >= 0

pub data DamageTable { rows: List<Row> } where is_valid(rows)

// Damage never falls as the range grows, so the largest cycles are the most damaging by any table.
fn is_valid(rows: [Row]) -> Bool {
  1 <= rows.size <= max_rows and every i in 1..rows.size {
    rows[i - 1].range < rows[i].range and rows[i - 1].damage <= rows[i].damage
  }
}

pub fn DamageTable.of(take rows: List<Row>) -> DamageTable? {
  if is_valid(rows) { DamageTable { rows } } else { none }
}

// Returns the rows as a client writes them.
pub fn DamageTable.text(self) -> Text { @rows.map(row => "{row.range}:{row.damage}").join(" ") }

// Ranges are sorted into a bin for each row, after one for those that are too small to do damage.
pub fn DamageTable.bin_count(self) -> Size { @rows.size + 1 }

// A range of 0 isn't a cycle, so no bin has it.
pub spec fn DamageTable.is_in_bin(self, range: Int, bin: Int) -> Bool {
  0 <= bin <= @rows.size
    and range >= (if bin == 0 { 1 } else { @rows[bin - 1].range })
    and (bin == @rows.size or range < @rows[bin].range)
}

// The damage of one whole cycle.
pub spec fn DamageTable.damage_of(self, range: Int) -> Int {
  opaque

  claim result >= 0

  @rows.last_where(row => row.range <= range)?.damage else 0
}

pub proof fn DamageTable.larger_does_more(self, smaller: Int, larger: Int) {
  require smaller <= larger

  claim @damage_of(smaller) <= @damage_of(larger)
}

pub fn DamageTable.bin_of(self, range: Int) -> Size {
  claim @damage_in(result) == @damage_of(range)
  claim every bin: Int { @is_in_bin(range, bin) == (range > 0 and bin == result) }
  claim result < @bin_count()
  claim every i, row in @rows { (i < result) == (row.range <= range) }

  @rows.partition_point(row => row.range <= range)
}

pub fn DamageTable.lowest_range_in(self, bin: Size) -> Int {
  if bin == 0 { 1 } else { @rows[bin - 1].range }
}

pub fn DamageTable.damage_in(self, bin: Size) -> Int {
  if bin == 0 { 0 } else { @rows[bin - 1].damage }
}
