// The records in answer_cache.stet, as points. Each is kept as its differences from the one before.
// The search seldom changes many fields between two answers, so that takes far less room.

type Change { axis: Size, before: Int, after: Int }

// A point is known by the number of changes that lead to it.
pub type RecordCache {
  changes: List<Change> = [],
  latest: List<Int>,
  recalled: List<Int>,
  recalled_at: Size = 0,
}

pub fn RecordCache.new(axis_count: Size) -> RecordCache {
  RecordCache { latest: List.filled(axis_count, 0), recalled: List.filled(axis_count, 0) }
}

// Returns what to recall the point by.
pub fn RecordCache.add(edit self, take ranks: List<Int>) -> Size {
  for axis, after in ranks {
    if after != @latest[axis] { @changes.push(Change { axis, before: @latest[axis], after }) }
  }

  @latest = ranks
  @changes.size
}

// This is quickest if points are recalled in the order that they were added.
pub fn RecordCache.recall(edit self, at: Size) -> List<Int> {
  for nth in @recalled_at..at { @recalled[@changes[nth].axis] = @changes[nth].after }
  for nth in reverse at..@recalled_at { @recalled[@changes[nth].axis] = @changes[nth].before }
  @recalled_at = at
  @recalled
}
