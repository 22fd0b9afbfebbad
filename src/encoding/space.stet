// Lays each field's values out along a line of whole numbers, so that the search can treat ranges
// and categories alike. A value's place on that line is its rank: a number is its own rank, and a
// category's is its position once the field's list is grouped, as in mentions.stet.

import ../common/names { Names }
import ../input/problem { Problem }
import ../input/rules { Field, Record, Value, are_well_formed, fits, fits_field }
import ./mentions { Mentions }

// One field, whose ranks go from `low` to `high`. A range has no `categories`.
pub type Axis {
  pub readonly field: Field,
  pub readonly low: Int,
  pub readonly high: Int,
  pub readonly categories: Names,  // In order of rank.
  listed: Names,                   // In the field's own order.
}
  claim @low <= @high
  claim match @field.domain {
    :range(low, high) => @low == low and @high == high
    :categories(list) => @low == 0
      and @high == @categories.list.size - 1
      and every name: Text { @categories.list.has(name) == list.has(name) }
  }

fn Axis.new(field: Field, mentions: Mentions) -> Axis fails Problem {
  claim succeeds == field.domain.is_well_formed()
  claim if succeeds { result.field == field }

  (low, high, list) = match field.domain {
    :range(low, high) => (low, high, List<Text>())
    :categories(list) => (0, list.size - 1, list)
  }

  if low > high { fail :empty_domain(field.name) }
  listed = Names.new(list) catch e { fail :repeated_category(field.name, e.name) }
  categories = Names.new(mentions.grouped(field.name, listed.list)) catch _ {
    panic("grouping repeats no category")
  }

  Axis { field, low, high, categories, listed }
}

pub fn Axis.value_at(self, rank: Int) -> Value {
  require @low <= rank <= @high
  claim every record: Record {
    if fits_field(record, @field) {
      (record.get(@field.name) == result) == (@rank_in(record) == rank)
    }
  }

  match @field.domain {
    :range(_, _) => :number(rank)
    :categories(_) => :category(@categories.list[rank])
  }
}

// Returns the field with only the values whose ranks are from `low` to `high`.
pub fn Axis.narrowed(self, low: Int, high: Int) -> Field {
  require @low <= low <= high <= @high
  claim every record: Record {
    if fits_field(record, @field) {
      fits_field(record, result) == (low <= @rank_in(record) <= high)
    }
  }

  claim result.name == @field.name and result.domain.is_well_formed()
  claim every value: Value {
    result.domain.has(value) == (@field.domain.has(value) and low <= @rank_of(value) <= high)
  }

  match @field.domain {
    :range(_, _) => Field { ..@field, domain: :range(low, high) }
    :categories(_) => Field { ..@field, domain: :categories(@categories.list[low..high + 1]) }
  }
}

// The rank of a record's value for this field. It only has a meaning if the record fits the field.
pub spec fn Axis.rank_in(self, record: Record) -> Int {
  claim if fits_field(record, @field) { @low <= result <= @high }

  if record.get(@field.name) is some(value) { @rank_of(value) } else { 0 }
}

pub spec fn Axis.rank_of(self, value: Value) -> Int {
  claim if @field.domain.has(value) { @low <= result <= @high }

  match value {
    :number(number) => number
    :category(name) => @categories.position(name) else 0
  }
}

pub type Space { pub readonly axes: List<Axis>, names: Names }
  claim @names.list.size == @axes.size
  claim every at, axis in @axes { @names.list[at] == axis.field.name }

pub fn Space.new(fields: [Field], mentions: Mentions) -> Space fails Problem {
  claim succeeds == are_well_formed(fields)
  claim if succeeds {
    every record: Record { result.has(record) == fits(record, fields) }
  }

  claim if succeeds { result.fields() == fields }

  names = Names.new(fields.map(field => field.name)) catch e { fail :repeated_field(e.name) }

  var axes = List<Axis>()
  for at, field in fields {
    invariant axes.size == at and every done, axis in axes { axis.field == fields[done] }

    axes.push(Axis.new(field, mentions))
  }

  Space { axes, names }
}

// Returns the position of a field's axis.
pub fn Space.find(self, field: Str) -> Size? {
  claim if result is some(at) { at < @axes.size and @axes[at].field.name == field }
  claim every at, axis in @axes {
    if axis.field.name == field { result == at }
  }

  @names.position(field)
}

// Returns a key that sorts categories as they were given, by field and then within it.
pub fn Space.listed_at(self, field: Str, category: Str) -> (Size, Size) {
  axis = @find(field) else panic("the field exists")
  (axis, @axes[axis].listed.position(category) else panic("the field has this category"))
}

// Returns some of a field's categories in the order that they were given. A piece gathers them from
// all over that list.
pub fn Space.as_listed(self, field: Str, categories: [Text]) -> List<Text> {
  claim is_permutation(result, categories)

  categories.sorted_by(category => @listed_at(field, category))
}

// Whether any of this field's values is in the domain of the field that has its name here.
pub fn Space.overlaps(self, other: Field) -> Bool {
  claim result or every record: Record { not (@has(record) and fits_field(record, other)) }

  axis = @axes[@find(other.name) else panic("the field exists")]
  match other.domain {
    :range(low, high) => low <= axis.high and axis.low <= high
    :categories(names) => names.any(name => axis.categories.position(name) is not none)
  }
}

// Returns the record that has the given rank on each axis.
pub fn Space.record_at(self, ranks: [Int]) -> Record {
  require ranks.size == @axes.size

  var record = Record()
  for at, axis in @axes { record[axis.field.name] = axis.value_at(ranks[at]) }
  record
}

// Returns the rank on each axis of a record that's inside the domains.
pub fn Space.ranks_in(self, record: Record) -> List<Int> {
  claim if @has(record) { result == @axes.map(axis => axis.rank_in(record)) }

  @axes.map(axis => match record[axis.field.name] {
    :number(number) => number
    :category(name) => axis.categories.position(name) else panic("the field has this category")
  })
}

pub spec fn Space.fields(self) -> [Field] { @axes.map(axis => axis.field) }

// Whether the record is inside every field's domain.
pub spec fn Space.has(self, record: Record) -> Bool {
  every axis in @axes { fits_field(record, axis.field) }
}
