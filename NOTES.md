# Notes

## Open questions
None.

## Rules that must always hold
1. No pantry is granted food that would expire before its trip ends, whether by a claim or by an extension, and a pantry that's refused is told why.
2. No case is lost or promised twice: a pallet's available, held, collected and written-off cases add up to what was posted, however many pantries claim at once.
3. A request takes effect whole, or changes nothing.
4. A resend never counts twice, even after a reconnect or a restart. A claim never gets its cases again, even once they've been released, a write-off isn't taken again, an extension adds no more time, and a recall changes no notice.
5. What the server has confirmed holds, even after a crash or a power failure. So an extended claim doesn't lapse before its new deadline, and every pantry that collected recalled food is told the latest reason, at each login until it acknowledges.
6. Only the food bank posts pallets, hands them over, writes them off and recalls them. No pantry can see or change another's claims, window or notices.
7. A connected pantry hears of every new pallet, and is never left with an old count.
8. A claim doesn't lapse before its deadline, and a pallet doesn't expire before its time. A claim whose deadline has come is lapsed, never cancelled.
9. No food is granted or handed over once it has been recalled or marked expired, or its time has come by the server's clock. A recall is for good, and a pallet that has been marked expired never opens again.
10. No one client can take up all of the server's connections, and however many pantries are logged in, the bank has room for five.
11. A write-off cancels a claim only while it still lacks cases, and never touches a collected one.
12. A claim that has ended is never brought back.
13. When claims have filled the memory, a recall of up to 50 held claims and 50 notices is still saved.

## Other rules
- A client has 30 seconds to begin its login, and 30 to finish any line that it has begun. Otherwise it may stay silent for good.
- A pantry that has 50 connections gets `too_many_connections` for another, even if the server is full too.
- A client that stops reading is dropped without a `BYE`, once the network's buffers have been full for a minute.
- A blank line is ignored once the client has logged in, and each run of spaces in a pallet's contents or a recall's reason becomes one space.
- A command is in capitals. A number may have leading zeros and a time any offset, and neither makes a resend differ.
- A request's form is checked before who sent it, so `bad_request` comes before `forbidden`.
- If several reasons to refuse a new claim apply, it gets the first of `no_such_pallet`, `no_window`, `recalled`, `expired`, `shelf_life`, `not_enough` and `quota`.
- If several reasons to refuse an extension apply, it gets the first of `no_such_claim`, how the claim ended, `expired` and `shelf_life`.
- A new window doesn't change the claims that a pantry already has, and an extension is judged by its own minutes, whatever the window is by then.
- A trip starts at the claim, and no way back is declared. So a pantry that sets out late can still collect until its claim's deadline.
- A write-off's key is checked before anything else about it. The bank's keys are apart from the pantries'.
- "The last granted" goes by the order in which claims were saved, whatever the clock said.
- Two reasons are the same only if they match exactly, apart from spacing. Each pallet has its own replaced reasons.
- When the memory is full, only a request that would add a claim or a pallet, or add time to a claim, is held back for the sake of recalls. A resend or a refusal gets its usual reply.
- While nothing can be saved, as when the disk is full, there's no news of lapses or expiries, and a lapsed claim's cases aren't back on offer. The commands and the listings still go by the clock.
- Times are by the server's clock, which is trusted, so a jump forward ends whatever it passes. Setting it back doesn't revive a claim that has been saved as lapsed, or a pallet that has been marked expired. A claim that's still held on such a pallet can be released, but its `PICKUP` gets `expired`, as does an `EXTEND` that would add time.
