test "a problem's message says where it is" {
  expect "{Problem.repeated_category("plan", "free")}" == `field "plan" lists "free" twice`
  expect "{Problem.unknown_category("trial", "plan", "fre")}"
    == `rule "trial" names "fre", which isn't a category of "plan"`
  expect "{Problem.not_a_range("trial", "plan")}"
    == `rule "trial" compares "plan" with a number, but it holds categories`
}
