// The order in which the search guesses at variables. Those that were in a recent conflict come
// first, which keeps the search on the hard part of a problem.

pub type Agenda {
  // The most urgent variable is last. One that's promoted leaves a stale entry behind.
  queue: List<u32>,
  // Where each variable's current entry is.
  positions: List<Size>,
  // Every entry from here on is stale or has a value.
  cursor: Size,
}

// At first, the lowest variable is the most urgent.
pub fn Agenda.new(variable_count: u32) -> Agenda {
  Agenda {
    queue: List.filled_by(variable_count, at => u32(variable_count - 1 - at)),
    positions: List.filled_by(variable_count, variable => Size(variable_count - 1 - variable)),
    cursor: variable_count,
  }
}

// Returns the most urgent variable that has no value. The caller has to give it one.
pub fn Agenda.next(edit self, has_value: fn(u32) -> Bool) -> u32? {
  for at in reverse 0..@cursor {
    variable = @queue[at]
    if @positions[variable] == at and not has_value(variable) {
      @cursor = at
      return variable
    }
  }

  @cursor = 0
  none
}

// Notes that a variable has lost its value.
pub fn Agenda.restore(edit self, variable: u32) { @cursor = max(@cursor, @positions[variable] + 1) }

// Makes these variables the most urgent, and keeps their order among themselves.
pub fn Agenda.promote(edit self, variables: [u32]) {
  for variable in variables.sorted_by(each => @positions[each]) {
    @positions[variable] = @queue.size
    @queue.push(variable)
  }

  if @queue.size > 2 * @positions.size { @drop_stale_entries() }
  @cursor = @queue.size
}

fn Agenda.drop_stale_entries(edit self) {
  var current = List<u32>()
  for at, variable in @queue {
    if @positions[variable] == at { current.push(variable) }
  }

  for at, variable in current { @positions[variable] = at }
  @queue = current
}
