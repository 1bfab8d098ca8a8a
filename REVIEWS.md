# Reviews

## 2027-01-06, of bd5ce4d
**No bug found.** All of this was tried on the real build:
- The edges of counts, minutes, times, tokens and line lengths, odd text, lines cut short, strangers, and commands from the wrong client.
- 18 connections claiming, extending, releasing, picking up, writing off and recalling at once, and resending through 39 kills and shutdowns. The counts, deadlines, notices and news all agreed with the replies.
- A disk that refuses writes, a second server on the same data (also through a link), and data files cut short, damaged, removed or replaced.
- 300 pantries claiming flat out while the bank posts, and 900 strangers holding connections.
- One recall of a million claims (82 s on a busy machine), and a restart after it.

A change of the clock wasn't tried.

### For the owner to decide
These are gaps that could hurt someone, worst first.

1. **Should a recall work when memory is short?** Until one is saved, the food stays on offer and can be handed over. README.md gives a large recall's memory, but not what happens without it.
   - With `STET_MEMORY=1G`, 400,000 held claims on one pallet took 280 MB. `RECALL big mold` then closed the bank's connection with no reply and no `BYE`, as did a resend. `LIST` still showed the pallet as open, and a `PICKUP` got `OK`. With 256M, 100,000 claims did the same, and 50,000 were recalled.
   - With 128M, about 145,000 claims filled the server. Recalling a different pallet, with just three claims, got `try_later`, while a `PICKUP` from it got `OK`. That recall worked ten seconds later. Claims are kept for good, so any server fills in the end.
2. **Should the bank be able to correct a recall's reason?** After `RECALL r torn boxes` and the pantry's `ACK r`, `RECALL r listeria` gets `OK`, and nobody is told. The ticket asked for that, but the bank may think that the graver warning went out.
3. **Food can be handed over too late to get home.** With a window of 1 minute, a pickup got `OK` 3 seconds before the food expired. So did one with 2½ minutes left, after its pantry had raised its window to 600. You've settled that a trip starts at the claim, so this is only a reminder.
4. **Should there be a limit on what one pantry holds?** One with a window of 1 minute claimed a whole pallet, and extended that to a week, which was a minute short of its expiry. The bank can't cancel a claim except by writing off or recalling the food.
5. **Should the server refuse to start on less data than it confirmed?** After a kill, with its log cut in half, it started without the later changes, and only logged that it had dropped an incomplete line. With no data folder it starts empty, and logs a warning, unless `DATA_THERE=1` is set, which README.md doesn't mention. Either way, the lost claims' keys and cases are free again. A log that was cut after a clean shutdown, or damaged in the middle, was refused.
6. **Should a claim be able to take cases whose hold has run out?** While the disk was full, a claim for 5 got `not_enough` with 1 available, though a claim for 8 had lapsed. Cases also come back gradually after a long stop: 200,000 overdue claims took 28 s.

### What's called proved
Two slips, made in a scratch copy, left all 126 claims proved. One has a write-off give up after three cancellations, so that it panics on cases that it should accept. The other has a connection start its news afresh before each request, which skips changes. Neither is in the program, and README.md now names both gaps.

## 2027-01-06, of ed0f72e
**No bug found.** This review looked where the one above didn't. On the real build:
- Expiry times with microseconds, offsets, a leap second and the year 9999, and contents from across Unicode, each listed and resent after a kill and a shutdown. Also minutes large enough to overflow, names and labels that begin with one another, and the quota's edge across a restart.
- Data left by killing the build from before recalls. It opened, and going back to that build after a recall was refused, with the notices intact.
- Hundreds of requests sent at once, with a half-close, a bad line or a shutdown among them, and a line left unfinished while news arrives.
- One pantry flooding its 50 connections with blank lines, listings or commands. Another's claims took 0.11 s at most.
- Lapses, expiries and restarts with the memory full.
- A shutdown, a kill and a lost connection during a recall of 500,000 claims. Each left it whole or absent.
- Four handovers to a new process (`STET_TAKE_OVER`) while three pantries claimed and resent. The counts agreed with the replies.

Steps of the clock, from 30 seconds to a day and in both directions, were tried only in the simulator, around extensions, write-offs and lapses. What's called proved wasn't checked again.

### For the owner to decide
These add to the six above, worst first.

1. **Should the bank always be able to connect?** Pantries can take every place, and then the bank can't log in to recall food. A memory limit also allows far fewer connections than README.md says, since that counts only open files. Turning callers away is the library's doing, so this isn't counted as a bug, but that sentence needs correcting.
   - With `ulimit -Hn` at 20,000, README.md gives about 13,700 connections. With `STET_MEMORY=512M`, 819 pantries logged in once each, and then the next pantry and the bank got `BYE full`, while the server was using 18 MB. With 128M it took 204 pantries, and with 1G, 1,638.
2. **Should a driver who asks in time ever lose the claim?** An `EXTEND` only counts once it's saved.
   - One that was sent about 3 seconds before its deadline waited 48 s behind a recall of 500,000 claims on another pallet, and then got `lapsed`. So did a `PICKUP`. README.md says that changes wait, but not that the wait counts against the deadline.
   - With `STET_MEMORY=64M` filled by about 97,000 claims, an `EXTEND` of a held claim got `try_later`, even after restarts.
3. **Should posting an expired pallet again get `OK`?** In the simulator, the clock was a day fast for five seconds, which marked milk with 20 hours left as expired for good, as NOTES.md says. Once the clock was right, the same `POST` got `OK`, but the milk wasn't listed and a claim got `expired`. The bank may think that it's back on offer, when it needs a new label.
4. **Should the server warn when a pantry with claims or notices leaves `TOKENS`?** After `ann` was renamed `annie`, with the same token, it wasn't sent its pending recall notice. Once it had declared a window again, resending a claim that it had already collected got it another case. A new name is a new pantry, and README.md doesn't warn against renaming one.
