# Notes

## Open questions
- **Does a trip start when the claim is made?** The spec compares the shelf life with the travel window "at that moment", so we take it that it does, and hold a claim for just that window. A pantry that wants to set out later has to declare a longer one. One that sets out late can still collect until its window ends, and may then get home after the food expires, since the server doesn't know how long the way back is. For example, with a 30-minute window, food can be handed over with 2 minutes left. A claim that's resent that late also gets its first `OK`, though a new one would be refused. The alternative is for pantries to declare the way back too, and to end the hold that much sooner.
- **May the food bank correct or recall a pallet?** The spec has no such step, and says that the counts always add up to what was posted. So a posted pallet can't be edited or withdrawn. Nor can the bank cancel a claim, so one pantry can hold every case for its whole window, which may be a week.
- **Should the server trust its clock without limit?** It does. If the clock runs a day fast for a few seconds, everything that's due within that day ends for good, and the pallets have to be posted again under new labels. If it's set back before an expiry has been saved, as while the disk is full, the pallet stays on offer and can be handed over. The alternative is to refuse claims and pickups after a large jump, until someone confirms the time.
- **Does the bank need to tell a resent `PICKUP` from a second one?** Both get `ERR collected`, so after a lost reply, the desk has to know for itself whether the cases have left. The alternative is a key on each pickup, as claims have.
- **Are 50 connections enough for one client?** The spec gives no limit, but without one, a single client could lock out all the others. The bank's desks share one name, and so share the 50. A dead connection counts until TCP notices it, which takes some minutes.

## Rules that must always hold
1. No pantry is granted food that would expire before its trip ends, and a pantry that's refused is told why.
2. No case is lost or promised twice: a pallet's claimed and available cases add up to what was posted, however many pantries claim at once.
3. A request takes effect whole, or changes nothing.
4. A pantry that sends a claim again never gets the cases twice, even after a reconnect, a release or a restart.
5. What the server has confirmed survives a crash or a power failure.
6. Only the food bank posts pallets and hands them over, and no pantry can see or change another's claims or window.
7. A connected pantry hears of every new pallet, and is never left with an old count.
8. Nothing ends early: a claim doesn't lapse before its deadline, and a pallet doesn't expire before its time.
9. A pallet that has been marked expired never opens again, and its food is never handed over.
10. No one client can take up all of the server's connections.

## Other rules
- Tokens are read at startup, so adding or removing a client takes a restart. The server won't start without a token named `bank`.
- A client has 30 seconds to begin its login, and 30 to finish any line that it has begun. Otherwise it may stay silent for good.
- A client that stops reading is dropped without a `BYE`, once the network's buffers have been full for a minute.
- A blank line is ignored once the client has logged in, and each run of spaces in a pallet's contents becomes one space.
- If several reasons to refuse a new claim apply, it gets the first of `no_such_pallet`, `no_window`, `expired`, `shelf_life`, `not_enough` and `quota`.
- A new window doesn't change the claims that a pantry already has.
- While nothing can be saved, as when the disk is full, there's no news of lapses or expiries, and a lapsed claim's cases aren't back on offer. The commands and the listings still go by the clock.
- Times are by the server's clock. Setting it back doesn't revive a claim that has been saved as lapsed, or a pallet that has been marked expired. A claim that's still held on such a pallet can be released, but its `PICKUP` gets `expired`.
