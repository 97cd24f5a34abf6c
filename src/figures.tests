import ./planner
import ./samples { region_of, two_valleys }
import ./week { Order }

test "each yard's section has its own tours, with the most loads first" {
  region = region_of(two_valleys())
  comparison = planner.compare(region)
  listed = sections(comparison.new_plan).map(section => {
    (section.yard, section.tour_count, section.runs.map(run => run.tour.hauls.size))
  })

  expect listed == [("Westby", 5, [2, 1]), ("Easton", 2, [1])]
}

test "a mill's orders from several forests share a row" {
  var week = two_valleys()
  week.orders.push(Order { mill: "West Pulp", wood: "chips", forest: "Pine Ridge", loads: 7 })
  region = region_of(week)
  expect tallies(planner.compare(region).new_plan) == [
    Tally { mill: "East Sawmill", wood: "sawlogs", ordered: 5, delivered: 5 },
    Tally { mill: "West Pulp", wood: "chips", ordered: 9, delivered: 9 },
    Tally { mill: "West Pulp", wood: "pulpwood", ordered: 4, delivered: 4 },
  ]
}

test "both plans drive the same distance loaded" (seed: u32) {
  region = samples.small_region(seed, 4, 3)
  comparison = planner.compare(region)
  expect totals(comparison.new_plan).loaded == totals(comparison.old_plan).loaded
}
