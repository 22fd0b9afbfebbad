// Distinct names, numbered from 0 in the order that they were given.

pub type Names { pub readonly list: List<Text>, positions: Map<Text, Size> }
  claim every name, at in @positions { at < @list.size and @list[at] == name }
  claim every at, name in @list { @positions.get(name) == at }

pub data Repeated { name: Text }

pub fn Names.new(take list: List<Text>) -> Names fails Repeated {
  claim succeeds == are_distinct(old list)
  claim if succeeds { result.list == old list }

  var positions = Map<Text, Size>()
  for at, name in list {
    invariant every seen, position in positions { position < at and list[position] == seen }

    if positions.has(name) { fail Repeated { name } }
    positions[name] = at
  }

  Names { list, positions }
}

pub fn Names.position(self, name: Str) -> Size? {
  claim if result is some(at) { at < @list.size and @list[at] == name }
  claim every at, listed in @list { (listed == name) == (result == at) }

  @positions.get(name)
}

pub spec fn are_distinct(names: [Text]) -> Bool {
  every at, name in names {
    every other in 0..at { names[other] != name }
  }
}
