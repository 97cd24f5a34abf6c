# Notes

## Rules that must always hold
1. Every mill receives exactly the loads that it ordered of each kind of wood, from the forests
   that its orders name.
2. Every tour uses a trailer that its yard has, and that can carry each of its loads.
3. Every tour ends at the yard where it began, within the shift, counting loading and unloading.
4. Two or three loads share a tour only if that means less empty driving than separate trips would:
   those from the tour's own yard if the week gives trucks, and otherwise the best from any yards.
5. Without trucks, the new plan never drives farther empty than the old one. With them, it drives no
   farther empty than it would without, if every yard has a shift for each tour that it would get.
6. A week that can't be delivered in full is refused, and no part of a plan is printed. If no tour
   could deliver some orders, the refusal names all of those and no others, whatever the trucks.
7. No plan or refusal rests on road times in which a detour is quicker than the direct route, or
   that join other sites than the week's roads do. Such times are a failure of the Python module.
8. What's printed is the plan: each tour once, with legs that a driver can follow, and true totals.
9. With trucks, every tour is on exactly one shift of one of its yard's trucks. Each later tour of a
   shift leaves exactly the turnaround after the one before it is home, and a week that gives no
   turnaround has one of 0. Counting those waits, no truck works past the end of a shift, and no two
   of a yard's shifts could be joined into one. No truck works two shifts in a day.
10. "Too few trucks" is never said of a week that they could deliver, and the extra trucks that any
    refusal names are enough. A week of up to 10 loads gets the best plan that fits, or those words.
11. Without trucks, no yard listed earlier could drive a tour's loads, in any sequence, with as
    little empty driving.
12. Listing a yard with no trucks never costs a week its plan, or adds to the new plan's empty
    driving. Rule 5 outranks this where they clash. In a large week, the plan that ignores the
    trucks shifts a little with the yards that are listed, so one truckless yard may happen to
    improve a plan, and a second may undo that. A plan is never worse than with all of them left
    out.

## Other rules
**The week**
- A week has a few hundred orders at most, and nobody queues at a loader or a mill.
- Names have to match exactly. An unknown field is bad input, and so is a null for `days`, `trucks`
  or `turnaround_minutes`.

**Road times**
- Trucks take the quickest route, and the shorter of two that are equally quick. They're as fast
  loaded as empty. Each road is rounded up to a second, and each drive between stops to a minute.
- Python may give a distance as a float, and it's read to the nearest 0.1 km. Its minutes have to be
  integers. One route that's out of range fails the whole week, even if no tour would have used it.
- The Python module has no time limit. If it dies, or its answer isn't of the right type, a trace
  comes before the one-line message.

**Tours**
- The plan aims at the least empty distance, and not at the fewest hours, tours, shifts or trucks.
- A tour may take exactly the whole shift. It keeps one trailer, and carries one load at a time. Two
  or three of its loads may be of the same order.
- The old plan uses the yard with the quickest trip, and the new plan the one with the least empty
  driving, so a saving can come from a change of yard alone. Both take the first trailer that suits
  in the yard's own list. The old plan gives a tie to the yard listed first, but with trucks, the
  new plan's ties between yards may go any way.
- Three loads make a circuit only if that beats every way of splitting them up. `--circuits` lists
  each set of loads once, in its best sequence, with the greatest saving first. A plan may take
  them in another that's as short, to suit a yard listed earlier. A plan for trucks may use other
  tours and sequences too, as they may be quicker or suit a yard that has room.
- The same file always gets the same plan.

**Trucks**
- A turnaround may be longer than the shift, and each truck then drives one tour a day. Even a tour
  that takes no time needs one before the next.
- A week has "too few trucks" if only a yard with no trucks could deliver one of its orders. So does
  one that would fit only with a tour that the rules forbid, such as one of four loads, or a shared
  one that saves time or a turnaround but no empty driving.
- A refusal names one set of extra trucks, though others might do as well.
- `--circuits` refuses a week that gives its trucks or turnaround wrongly or only in part, although
  it doesn't use them.
