const age = Field { name: "age", domain: :range(0, 120) }
const plan = Field { name: "plan", domain: :categories(["basic", "gold"]) }

test "fields are matched by name, and get the values of both" {
  changed = [
    Field { ..plan, domain: :categories(["plus", "basic"]) },
    Field { ..age, domain: :range(200, 300) },
  ]

  expect merge_fields([age, plan], changed) == [
    Field { ..age, domain: :range(0, 300) },
    Field { ..plan, domain: :categories(["basic", "gold", "plus"]) },
  ]
}

expect merge_fields([age, plan], [age]) fails :only_in(:old, "plan")
expect merge_fields([age], [age, plan]) fails :only_in(:new, "plan")
expect merge_fields([age], [plan]) fails :only_in(:old, "age")
expect merge_fields([age], [Field { ..plan, name: "age" }]) fails :different_kinds("age")
expect merge_fields([plan], [Field { ..age, name: "plan" }]) fails :different_kinds("plan")

test "a refusal's message names the version and the field" {
  expect "{Refusal.malformed(:old, :empty_domain("age"))}"
    == `in the old version, field "age" has no values`
  expect "{Refusal.only_in(:new, "region")}" == `only the new version has a field named "region"`
}
