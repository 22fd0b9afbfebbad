// Lists of positions are kept in ascending order, with no repeats. A report then names rules in the
// order that they were supplied, and a clash's near misses stay beside their rules.

pub fn is_in_order(positions: [Size]) -> Bool {
  claim result == is_ascending(positions)

  for at in 1..positions.size {
    if positions[at - 1] >= positions[at] { return false }
  }

  true
}

pub spec fn is_ascending(positions: [Size]) -> Bool {
  every at, position in positions {
    every earlier in 0..at { positions[earlier] < position }
  }
}

// If some of a list's positions include its first few, then they start with those.
pub proof fn start_alike(all: [Size], fewer: [Size], count: Int) {
  require is_ascending(all), is_ascending(fewer), 0 <= count <= all.size
  require every position in fewer { all.has(position) }
  require every at in 0..count { fewer.has(all[at]) }
  claim count <= fewer.size and every at in 0..count { fewer[at] == all[at] }

  if count > 0 { start_alike(all, fewer, count - 1) }
}
