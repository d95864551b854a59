# Reviews

## 2027-01-07, of c0e1b81
**No bug found.**

### What was tried
All of it ran the built program against fake services.
- 1,500 generated plans with couplings, splits, reversals, closed carriages, shut doors and short
  platforms. Each row's carriages and zones, each route and each `--to` answer were compared with a
  model written for this review, which tries every route. All 8,598 destinations agreed, 586 of them
  with a route.
- Answers that were cut short, doubled or from the other service, and ones with nulls, wrong types,
  repeated fields, extreme numbers and control characters.
- Services that hang, drop the connection, redirect, ask for an hour's wait, or change revision between
  reads. Also URLs with a path, odd and repeated arguments, and a full disk.
- 1,000 calls with 400 parts coupled and split at each (15 MB) took 0.7 s. The slowest run, apart from
  waiting, was a STATION of 130 KB, at 4 s.

### For the owner to decide
None of these breaks a written rule, but each could hurt a passenger. The worst is first.
1. **Should a plan whose times run backwards be refused?** Only the order of its calls counts. Swap
   Utrecht and Amersfoort in the demo's list, and `545 AMF --to Groningen` says `stand in zone A or B`,
   with exit 0. That's where the Leeuwarden unit really stands. The plan breaks README.md's format, but
   nothing warns of it, though it has the train go from 11:04 to 10:49.
2. **Should a refused `--to` list the stops?** `545 Gouda --to Utrecht` says `train 545 doesn't go on to
   Utrecht`, since the full name is Utrecht Centraal. A passenger in a hurry would let the right train
   go. A STATION that isn't found does get a list.
3. **Should `--to` mention a short platform?** `545 Gouda --to Meppel` says just `stand in zone E`, as
   the ticket asks. Whoever then looks for a seat in carriage 1 can't get off at Meppel. The table
   says `carriages 2, 3, 4 (short platform)`.
4. **Should a missing `stands_s` lead to "don't board"?** It counts as 0. Without it in the demo,
   `545 RTD --to LW` says `don't board: no carriage from here goes there`, with no hint that a change
   of unit at Gouda would do.
5. **Should a second call in the same minute be mentioned?** If a train leaves A at 10:00 from platform
   1 and again from platform 2, the advice is for the first and says nothing of the second.
6. **Is 15 s too long with the train pulling in?** That's how long nothing is printed if the composition
   service hangs, even before a refusal that rests on the plan alone.
7. **Should a disagreement outlast an outage?** If the unit counts differ at the first read, and the
   composition is a 500 at the reread, the advice only says that it isn't available. Neither it nor a
   refusal says that the plan may be out of date.

### Noticed
- A tie between routes goes to the step that the plan lists first, and not to the earlier time. With two
  branches that join again, a step at 10:40 was chosen over an equal one at 10:10. The ticket for routes
  asked for the plan's order, so it's README.md's "the earliest steps" that said too much.
- An answer of over 16 MiB is refused as `over the call's max_body`, which doesn't give the limit.

## 2027-01-07, a second look, of f2b70b9
**No bug found.** The questions above are still open.

### What was tried
It ran the built program against fake services, and looked where the review above didn't.
- 2,500 generated plans, with 7,779 destinations. The diagram, the lines on units and changes, the
  reasons in the table and the advice without positions all agreed with a new model. The plans ran past
  midnight, and renumbered trains and left units behind. A quarter had extreme lengths and positions.
- HTTPS with a trusted, an untrusted and a misnamed certificate. Chunked answers, gzip in several members,
  a gzip bomb, and kept connections that close or send a stray answer between reads. Services that fail
  twice at every read, and signals during a wait.
- Fields that are hidden or repeated by JSON escapes, other encodings, and revisions above 2^53.
- 16 MiB of nesting, of digits, of one name or of tiny values. Also 900,000 trains coupled at one call,
  250,000 parts in one split, and routes over 1,000 calls with up to 26 zones. The slowest run took 3.4 s,
  of which 2 s were the pauses between reads. None took over 320 MB.
- A standard output that's closed, read-only or non-blocking.

### For the owner to decide
None of these breaks a written rule. The worst is first.
1. **Should advice without positions name the first split too?** A train from A divides at B, for X and
   C, and again at C, for D and E. With no composition, D's row is `ask which part goes there: the train
   divides at C`. Whoever waits until C to ask may already have been taken to X. README.md does say that
   it's the last split, and B is among the changes above the table.
2. **Should a carriage of an impossible length be refused?** With the demo's carriages in metres (27 for
   2700), `545 Gouda` exits 0 and offers all of unit 4240 for Meppel, where carriage 1 is off the
   platform. It's the kind of adapter's slip that unknown fields are refused for.
3. **Should a plan that lacks the train be "no usable plan"?** With `"calls": []`, it exits 1 with `train
   545 has no such call. Its calls are ""`. A `PLANS_URL` with a wrong path gets a 404, and so exits 1
   with `there's no plan for train 545`. Both put a fault of the service down to the passenger's train.
4. **Should README.md give the rest of the format?** These are refused, each with a clear message, though
   README.md doesn't rule them out: a zone lettered `a`, a unit with a 12-digit European vehicle number,
   and a null for `stands_s` or `reverses`. One such zone at Den Haag leaves `545 Gouda` with no advice.

### Noticed
- The diagram can be wider than 80 columns for an ordinary train. Sixteen carriages of about 17 m, beside
  16 zones of 27 m, took 83, so the platform's row would wrap.
- `"calls": null` is refused with advice that's meant for a programmer: `give the field an empty default`.

## 2027-01-07, the owner's answers
All of the questions above are settled. The ticket "Five answers that mislead me" changed the program for
questions 1, 2 and 3 of the first review, and for question 1 and the empty plan of question 3 of the
second. On the rest, the program stays as it is.
