# Notes

## Open questions
- **May rule 5 outrank rule 15 where they clash?** It does for now. In a large week, the plan that
  ignores the trucks is only near the best, and shifts a little with the yards that are listed. If
  it fits the trucks, rule 5 says to do no worse. So one truckless yard may happen to improve a
  plan, and a second one may undo that. The plan is never worse than with all of them left out.

## Rules that must always hold
1. Every mill receives exactly the loads that it ordered of each kind of wood, from the forests
   that its orders name.
2. Every tour uses a trailer that its yard has, and that can carry each of its loads.
3. Every tour ends at the yard where it began, within the shift, counting loading and unloading.
4. Two or three loads share a tour only if that means less empty driving than separate trips would:
   those from the tour's own yard if the week gives trucks, and otherwise the best from any yards.
5. Without trucks, the new plan never drives farther empty than the old one. With them, it drives no
   farther empty than it would without, if every yard has a shift for each tour that it would get.
6. A week that can't be delivered in full is refused, and no part of a plan is printed. If no tour
   could deliver some orders, the refusal names all of those and no others, whatever the trucks.
7. No plan or refusal rests on road times in which a detour is quicker than the direct route, or
   that join other sites than the week's roads do. Such times are a failure of the Python module.
8. What's printed is the plan: each tour once, with legs that a driver can follow, and true totals.
9. With trucks, every tour is on exactly one shift of one of its yard's trucks. No truck works two
   shifts in a day or past the end of one, and no two of a yard's shifts could be joined into one.
   Both of those count the turnarounds between tours, and a join needs one more.
10. "Too few trucks" is never said of a week that they could deliver. A week of up to 10 loads gets
    the best plan that fits, or else those words.
11. The extra trucks that a refusal names are enough.
12. Each later tour of a truck's day leaves exactly the turnaround after the one before it is home.
13. A week with no turnaround gets the same answer as with one of 0.
14. Without trucks, no yard listed earlier could drive a tour's loads, in any sequence, with as
    little empty driving.
15. Listing a yard with no trucks never costs a week its plan, or adds to the new plan's empty
    driving.

## Other rules
- An order names its forest, and is never supplied from another. A week has a few hundred orders at
  most, and nobody queues at a loader or a mill.
- legacy/haulage.py is the company's module. Its times are trusted within rule 7, and it has no time
  limit.
- A separate trip is yard, forest, mill and back to the yard, for one load.
- The plan aims at the least empty distance, and not at the fewest hours, tours, shifts or trucks.
- Trucks take the quickest route, and the shorter of two that are equally quick. They're as fast
  loaded as empty. Each road is rounded up to a second, and each drive between stops to a minute.
- Python may give a distance as a float, and it's read to the nearest 0.1 km. Its minutes have to be
  integers.
- A tour may take exactly the whole shift. It keeps one trailer, and carries one load at a time.
- A tour may take two or three loads of the same order.
- A tour that the rules forbid is no way to deliver a week. One of four loads, or a shared one that
  saves time or a turnaround but no empty driving, might fit where nothing else does. Such a week
  still has "too few trucks".
- A turnaround may be longer than the shift, and each truck then drives one tour a day. Even a tour
  that takes no time needs one before the next.
- Three loads make a circuit only if that beats every way of splitting them up. `--circuits` lists
  each set of loads once, in its best sequence, with the greatest saving first. A plan may take
  them in another that's as short, to suit a yard listed earlier. A plan for trucks may use other
  tours and sequences too, as they may be quicker or suit a yard that has room.
- `--circuits` ignores the trucks and the turnaround, but still refuses a week that gives them
  wrongly or only in part. A null for `days`, `trucks` or `turnaround_minutes` is bad input.
- The old plan uses the yard with the quickest trip, and the new plan the one with the least empty
  driving, so a saving can come from a change of yard alone. A tie goes to the yard and trailer
  listed first, which for a trailer is in the yard's own list. With trucks, the new plan's ties
  between yards may go any way.
- An order for no loads is ignored. Two orders with the same mill, wood and forest are refused, as
  are a repeated yard or trailer and an unknown field. Names have to match exactly.
- One route that's out of range fails the whole week, even if no tour would have used it.
- If Python dies, or its answer isn't of the right type, a trace comes before the one-line message.
- A refusal for want of trucks names one set of extra trucks, though others might do as well. They
  may be at a yard that has none.
- A yard with no trucks keeps its heading, and counts for the old plan. An order that only it could
  deliver means "too few trucks".
- Past 10 loads, there's no limit on how far from the best a plan may be, but its last line is true.
- The same file always gets the same plan.
