fn drain(edit agenda: Agenda) -> List<u32> {
  var order = List<u32>()
  while agenda.next(variable => order.has(variable)) is some(variable) { order.push(variable) }
  order
}

test "a variable that has a value is passed over until it's restored" {
  var agenda = Agenda.new(3)
  expect agenda.next(variable => variable == 0) == 1
  expect drain(edit agenda) == [2]
  agenda.restore(0)
  expect agenda.next(_ => false) == 0
}

type Variable = u32 where it < 5

test "promoted variables come first, and none is lost" (promotions: List<Set<Variable>>) {
  var agenda = Agenda.new(5), model: List<u32> = [0, 1, 2, 3, 4]
  for promoted in promotions {
    variables = promoted.map(variable => u32(variable))
    agenda.promote(variables)
    model =
      model.filter(each => variables.has(each)) + model.filter(each => not variables.has(each))
    expect agenda.queue.size <= 10
  }

  expect drain(edit agenda) == model
}
