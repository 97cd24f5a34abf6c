# Notes

## Open questions
- **Where is the company's old Python module?** It wasn't supplied, so legacy/haulage.py stands in
  for it, written from the spec's one sentence. The real one should take its place.
- **Do the real module's road times keep rule 7?** Taken as yes. One that rounds to the nearest
  minute, or takes the shortest route and not the quickest, breaks it even on examples/cariboo.json,
  which is then refused. The alternative is to take any quicker detour in place of the direct route,
  but that would send trucks by routes that the module didn't choose.
- **Are the module's minutes and distances to be trusted?** Taken as yes, within rule 7, since the
  spec keeps its road times. To catch wrong ones, the command would have to work them all out again.
- **How long may the module take?** As long as it likes, so one that hangs hangs the command. Any
  limit would also refuse a large enough map: the stand-in takes 15 s for 60 sites on 80,000 roads.
- **How many orders does a real week have?** Taken as a few hundred at most, and README.md gives the
  cost of more. The search always finishes one careful plan. A rougher one takes a half or a third
  of the time, but at 500 orders it mostly drives 50 to 250 km farther empty. To use much less
  memory, the command would have to stop listing every circuit.
- **Does an order name its forest?** Taken as yes: a haul is a forest, a mill and a kind of wood,
  and the command only combines hauls. It never supplies a mill from another forest, so both plans
  drive the same distance loaded.
- **How many trucks does a yard have?** The spec gives no fleet, so a yard can run any number of
  tours. Tours aren't put on days or drivers, and nobody queues at a loader or a mill.
- **What is a "separate trip"?** Taken as yard, forest, mill and back to the yard, for one load. A
  combined tour has to beat the best such trips from any yard, and not just those from its own.

## Rules that must always hold
1. Every mill receives exactly the loads that it ordered of each kind of wood, from the forests
   that its orders name.
2. Every tour uses a trailer that its yard has, and that can carry each of its loads.
3. Every tour ends at the yard where it began, within the shift, counting loading and unloading.
4. Two or three loads share a tour only if that means less empty driving than separate trips would.
5. The new plan never drives farther empty than the old one.
6. A week that can't be delivered in full is refused, with all the orders at fault and no others.
   No part of a plan is printed.
7. No plan or refusal rests on road times in which a detour is quicker than the direct route, or
   that join other sites than the week's roads do. Such times are a failure of the Python module.
8. What's printed is the plan: each tour once, with legs that a driver can follow, and true totals.

## Other rules
- The plan aims at the least empty distance, and not at the fewest hours or tours.
- Trucks take the quickest route, and the shorter of two that are equally quick. They're as fast
  loaded as empty. Each road is rounded up to a second, and each drive between stops to a minute.
- Python may give a distance as a float, and it's read to the nearest 0.1 km. Its minutes have to be
  integers.
- A tour may take exactly the whole shift. It keeps one trailer, and carries one load at a time.
- A tour may take two or three loads of the same order.
- Three loads make a circuit only if that beats every way of splitting them up. `--circuits` lists
  each set of loads once, in its best sequence, with the greatest saving first.
- The old plan uses the yard with the quickest trip, and the new plan the one with the least empty
  driving, so a saving can come from a change of yard alone. A tie goes to the yard and trailer
  listed first.
- An order for no loads is ignored. Two orders with the same mill, wood and forest are refused, as
  are a repeated yard or trailer and an unknown field. Names have to match exactly.
- One route that's out of range fails the whole week, even if no tour would have used it.
- If Python dies, or its answer isn't of the right type, a trace comes before the one-line message.
- The same file always gets the same plan.
