# Reviews

## 2027-01-07, of c0e1b81
**No bug found.**

### What was tried
All of it ran the built program against fake services.
- 1,500 generated plans with couplings, splits, reversals, closed carriages, shut doors and short
  platforms. Each row's carriages and zones, each route and each `--to` answer were compared with a
  model written for this review, which tries every route. All 8,598 destinations agreed, 586 of them
  with a route.
- Answers that were cut short, doubled or from the other service, and ones with nulls, wrong types,
  repeated fields, extreme numbers and control characters.
- Services that hang, drop the connection, redirect, ask for an hour's wait, or change revision between
  reads. Also URLs with a path, odd and repeated arguments, and a full disk.
- 1,000 calls with 400 parts coupled and split at each (15 MB) took 0.7 s. The slowest run, apart from
  waiting, was a STATION of 130 KB, at 4 s.

### For the owner to decide
None of these breaks a written rule, but each could hurt a passenger. The worst is first.
1. **Should a plan whose times run backwards be refused?** Only the order of its calls counts. Swap
   Utrecht and Amersfoort in the demo's list, and `545 AMF --to Groningen` says `stand in zone A or B`,
   with exit 0. That's where the Leeuwarden unit really stands. The plan breaks README.md's format, but
   nothing warns of it, though it has the train go from 11:04 to 10:49.
2. **Should a refused `--to` list the stops?** `545 Gouda --to Utrecht` says `train 545 doesn't go on to
   Utrecht`, since the full name is Utrecht Centraal. A passenger in a hurry would let the right train
   go. A STATION that isn't found does get a list.
3. **Should `--to` mention a short platform?** `545 Gouda --to Meppel` says just `stand in zone E`, as
   the ticket asks. Whoever then looks for a seat in carriage 1 can't get off at Meppel. The table
   says `carriages 2, 3, 4 (short platform)`.
4. **Should a missing `stands_s` lead to "don't board"?** It counts as 0. Without it in the demo,
   `545 RTD --to LW` says `don't board: no carriage from here goes there`, with no hint that a change
   of unit at Gouda would do.
5. **Should a second call in the same minute be mentioned?** If a train leaves A at 10:00 from platform
   1 and again from platform 2, the advice is for the first and says nothing of the second.
6. **Is 15 s too long with the train pulling in?** That's how long nothing is printed if the composition
   service hangs, even before a refusal that rests on the plan alone.
7. **Should a disagreement outlast an outage?** If the unit counts differ at the first read, and the
   composition is a 500 at the reread, the advice only says that it isn't available. Neither it nor a
   refusal says that the plan may be out of date.

### Noticed
- A tie between routes goes to the step that the plan lists first, and not to the earlier time. With two
  branches that join again, a step at 10:40 was chosen over an equal one at 10:10. The ticket for routes
  asked for the plan's order, so it's README.md's "the earliest steps" that said too much.
- An answer of over 16 MiB is refused as `over the call's max_body`, which doesn't give the limit.
