import ./planner
import ./samples { region_of, two_valleys }

test "each yard's section has its own tours, with the longest first" {
  region = region_of(two_valleys())
  comparison = planner.compare(region)
  listed = sections(comparison.new_plan).map(section => {
    (section.yard, section.tour_count, section.runs.map(run => run.tour.hauls.size))
  })

  expect listed == [("Westby", 5, [2, 1]), ("Easton", 2, [1])]
}
