# Notes

## Open questions about the spec
None.

## Rules that must always hold
1. The table never sends me to a carriage that doesn't reach my destination.
2. The table never sends me to a carriage that I can't get into here, or whose doors don't open beside
   the platform there. Every other carriage that gets there is offered.
3. A reversal exactly reverses the order of the carriages.
4. A split or a coupling never loses, repeats or shuffles a carriage.
5. If the table or `--to` tells me to stand in a zone, with no warning, every carriage in that zone is
   right for me. A route's zone only locates the carriage that it numbers.
6. While the two services disagree, I'm given no positions, and I'm told so, even if I'm refused.
7. A plan is never passed off as sound once a usable answer in that run has had a newer revision.
8. I'm never given advice that rests on an answer with a field that the program doesn't know.
9. A unit's line warns me just when the table offers none of its carriages for the stop that it names.
10. An answer is never refused for its size while it's within README.md's limits and 16 MiB.
11. If I follow a route line by line, every move is one that README.md's rules allow, and I get off
    beside the platform at my destination.
12. I'm given a route just when no carriage takes me straight there and some route does, and it's the
    best one by README.md's order.
13. At the limits on size, a run takes under 10 seconds, apart from waiting for the services.
14. A route has one step at a call at most.
15. With `--to`, I'm never given a zone, carriage or route that the full advice doesn't give for that
    stop.
16. I'm never given advice from a plan in which a departure doesn't arrive within the next 12 hours.
17. If the train divides on the way to a stop whose doors open, its row without positions names the first
    call where it does.
18. Whenever the table's row warns of a short platform, so does the answer to `--to`.

## Other rules
- The two JSON formats are the program's own, so a real feed needs an adapter.
- A carriage opens its doors beside the platform only if its whole length is beside it. One that
  overhangs a little is left out, even if its doors would just fit.
- Unit counts that don't add up are a disagreement, even if the revisions match. So they also lead to a
  reread, and then to advice without positions.
- Revisions only go up. So once a usable answer has had a newer revision, an older plan gets no
  positions in that run, even if both services go back to it.
- Of two calls at one station in the same minute, the advice is for the first, whose platform it names.
- A carriage counts as being in the zone that has its middle. Zones that a wrong carriage reaches into
  are named only if there are no others, and then with a `*`.
- A route never has me wait on a platform for another train. A step is between two carriages of the
  train as it stands at that call, once it's coupled and before it's split.
- A split where I board is on my way, and one at my destination isn't. Where branches join again, the
  splits on both count, and the last is the one that the plan lists last.
- Routes share a block if their lines read the same. A last walk names its destination, so such a route
  only shares with a call of the same name and time.
- A destination is a call and not a station, so a station that's called at twice has two rows.
- Where trains join or divide, any of their numbers finds the call. Elsewhere, only the number that the
  plan gives there does.
- STATION matches codes and names alike. If it's one call's code and another's name, `--at` chooses.
- If the row's zones have a `*`, `--to` goes on with `, but a wrong carriage stops there too, so board
  only` and the row's words, since the zone alone would break rule 5.
- `--at` only chooses where I board. `--to` answers for every destination that it matches, by code or by
  name, and those answers never share a block.
- Each call to a service is tried up to three times, for 5 s each.
- If the planner is down at a reread, or its answer is unusable, its last plan is told without
  positions. If it has withdrawn the plan, there's no advice.
- Of several unknown fields in an answer, one is named, by its first 100 bytes.
- A refusal (exit 1) rests on the plan alone, so it doesn't say why a composition was unusable.
- An optional list may be null, and a whole number may be written as 7.0.
- Control characters in a name from a service are printed as U+FFFD.
