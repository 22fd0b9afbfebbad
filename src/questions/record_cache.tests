test "any point can be recalled at any time" (steps: List<(Int, u8, u8)>) {
  var cache = RecordCache.new(3), added = List<(Size, List<Int>)>()
  for (wide, narrow, pick) in steps {
    point: List<Int> = [wide, narrow % 2, 7]
    added.push((cache.add(point), point))
    (at, earlier) = added[pick % added.size]
    expect cache.recall(at) == earlier
  }
}
