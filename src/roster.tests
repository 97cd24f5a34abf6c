import sim
import tasks
import ./plan { Assignment, Pick }
import ./samples { region_of, two_valleys, with_trucks }

// Westby has five trips of 4:26 with sawlogs. Easton has four of 5:02 with pulpwood, and two of
// 5:02 with chips. Unless a test says otherwise, a shift takes any two, and each yard has four.
fn roster_for(
  westby: List<List<Size>>,
  easton: List<List<Size>>,
  turnaround: Int = 0,
  trucks: Int = 2,
) -> Roster {
  var week = with_trucks(two_valleys(), 2, [trucks, trucks])
  week.shift_minutes = 604
  week.turnaround_minutes = turnaround
  region = region_of(week)
  plan = Plan.assigning(region, [
    Assignment { yard: 0, pick: Pick { orders: [0], times: 5 } },
    Assignment { yard: 1, pick: Pick { orders: [1], times: 4 } },
    Assignment { yard: 1, pick: Pick { orders: [2], times: 2 } },
  ])

  checked(plan, [westby, easton])
}

test "shifts fill the first truck's days, and then the second's" {
  roster = roster_for([[0, 0], [0, 0], [0]], [[1, 1], [1, 2], [1, 2]])
  expect roster[1] == [
    Shift { truck: 1, day: 1, tours: [1, 1] },
    Shift { truck: 1, day: 2, tours: [1, 2] },
    Shift { truck: 2, day: 1, tours: [1, 2] },
  ]
}

test "shifts that would break a rule stop the program" {
  westby: List<List<Size>> = each(
    [[0, 0], [0, 0]],           // A tour is left out.
    [[0, 0], [0, 0], [0, 0]],   // One is driven twice.
    [[0, 0], [0, 0], [0, 1]],   // One is Easton's.
    [[0, 0, 0], [0, 0]],        // A shift is too long.
    [[0], [0, 0], [0], [0]],    // Two could be joined.
    [[0], [0], [0], [0], [0]],  // There are too many.
  )

  sim.allow_panics(1)
  expect tasks.isolated(() => roster_for(westby, [[1, 1], [1, 2], [1, 2]])) fails tasks.StopReport {
    ..,
  }
}

// Two of Westby's trips leave 1:12 of a shift for the turnaround, and two of Easton's leave none.
fn westby_with(turnaround: Int, shifts: List<List<Size>>) -> List<Shift> {
  roster_for(shifts, [[1], [1], [1], [1], [2], [2]], turnaround, trucks: 3)[0]
}

test "a turnaround counts between tours, and not after the last" {
  expect westby_with(72, [[0, 0], [0, 0], [0]]).size == 3
  expect westby_with(73, [[0], [0], [0], [0], [0]]).size == 5
}

test "shifts that would break a rule once the turnaround is counted stop the program" {
  (turnaround, shifts): (Int, List<List<Size>>) = each(
    (73, [[0, 0], [0, 0], [0]]),           // A shift is too long.
    (72, [[0], [0], [0], [0], [0]]),       // Two could be joined.
    (600, [[0], [0], [0], [0], [0], []]),  // So could one that has no tours.
  )

  sim.allow_panics(1)
  expect tasks.isolated(() => westby_with(turnaround, shifts)) fails tasks.StopReport { .. }
}
