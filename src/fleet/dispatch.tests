test "a refusal that isn't certain doesn't blame the trucks" {
  expect NoPlan { is_certain: false, extra_trucks: [("Westby", 1)] }.message()
    == "found no plan that fits the trucks: 1 more truck at Westby would be enough"
}
