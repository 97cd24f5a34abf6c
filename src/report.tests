import ./planner
import ./samples { region_of, two_valleys }

test "a search that stopped early says how much more another plan might save" {
  region = region_of(two_valleys())
  comparison = Comparison { ..planner.compare(region), shortfall: 0.1 }
  expect plan_text(comparison).lines().last()
    == "Another choice of tours might save up to 0.1 km more."
}

test "circuits are listed in their own sequence, with the greatest saving first" {
  circuits: List<Circuit> = [
    Circuit { orders: [1, 0], saving: 5 },
    Circuit { orders: [2, 0, 2], saving: 12_345 },
  ]

  sawlogs = "sawlogs from Pine Ridge to East Sawmill"
  chips = "chips from Spruce Lake to West Pulp"
  expect circuits_text(two_valleys().orders, circuits).lines() == [
    "Saves 1,234.5 km: {chips}, then {sawlogs}, then {chips}",
    "Saves 0.5 km: pulpwood from Spruce Lake to West Pulp, then {sawlogs}",
  ]
}
