# Notes

## Rules that must always hold
1. The table offers me just the carriages that I can get into here, that reach my destination, and whose
   doors open beside the platform there. One that overhangs a little is left out, even if its doors would
   just fit.
2. A reversal exactly reverses the order of the carriages.
3. A split or a coupling never loses, repeats or shuffles a carriage.
4. If the table or `--to` tells me to stand in a zone, with no warning, every carriage in that zone is
   right for me. A route's zone only locates the carriage that it numbers.
5. A unit's line warns me just when the table offers none of its carriages for the stop that it names.
6. I'm given a route just when no carriage takes me straight there and some route does, and it's the
   best one by README.md's order.
7. If I follow a route line by line, every move is one that README.md's rules allow, I take one step at
   a call at most, and I get off beside the platform at my destination.
8. With `--to`, I'm never given a zone, carriage or route that the full advice doesn't give for that
   stop, and I'm warned of a short platform whenever its row is.
9. While the two services disagree, I'm given no positions, and I'm told so, even if I'm refused.
10. Revisions only go up. Once a usable answer in a run has had a newer revision, an older plan is never
    passed off as sound and gets no positions, even if both services go back to it.
11. If the train divides on the way to a stop whose doors open, its row without positions names the first
    call where it does.
12. I'm never given advice that rests on an answer with a field that the program doesn't know, or on a
    plan in which a departure doesn't arrive within the next 12 hours.
13. While the answers are within README.md's limits and 16 MiB, neither is refused for its size, and a
    run takes under 10 seconds, apart from waiting for the services.

## Other rules
- Where trains join or divide, any of their numbers finds the call. Elsewhere, only the number that the
  plan gives there does.
- If STATION is one call's code and another's name, `--at` chooses. It only ever chooses where I board.
- A destination is a call and not a station, so a station that's called at twice has two rows.
- A split where I board is on my way, and one at my destination isn't. Where branches join again, the
  splits on both count, and the last is the one that the plan lists last.
- A route never has me wait on a platform for another train. A step is between two carriages of the
  train as it stands at that call, once it's coupled and before it's split.
- Routes share a block if their lines read the same, but never in the answer to `--to`. A last walk names
  its destination, so such a route only shares with a call of the same name and time.
- Each call to a service is tried up to three times, for 5 s each.
- Unit counts that don't add up are a disagreement, even if the revisions match. So they also lead to a
  reread, and then to advice without positions.
- If the planner is down at a reread, or its answer is unusable, its last plan is told without
  positions. If it has withdrawn the plan, there's no advice.
- A refusal (exit 1) rests on the plan alone, so it doesn't say why a composition was unusable.
- Of several unknown fields in an answer, one is named, by its first 100 bytes.
- Control characters in a name from a service are printed as U+FFFD.
