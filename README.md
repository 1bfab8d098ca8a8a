# Pantry surplus claim server

This server helps a food bank to share out its surplus food. The bank posts pallets, and neighborhood pantries hear of them as it happens and claim the cases that they want. A claim is refused if the food would expire before the pantry could bring it back. The bank records each pickup, and it can write off cases or recall unsafe food. Clients talk to the server in lines of text over TCP, and everything that it confirms is on disk first.

## Trying it

Build the server, and start it with a token for the bank and one for a pantry:

    stet build
    export TOKENS=bank:example-token-for-the-bank,eastside:example-token-for-eastside
    DATA=data tmp/main --listen 127.0.0.1:9000

Then connect from two more terminals with any line-based client, such as `nc 127.0.0.1 9000`. On a new server, this example runs just as it's shown, apart from the claim's deadline, which comes from the clock. Type what follows each `>`.

In the first terminal, the bank posts 40 cases of pears:

    > LOGIN example-token-for-the-bank
    OK bank
    > POST p17 40 2099-01-06T18:00:00Z ripe pears
    OK
    PALLET p17 open 40 40 2099-01-06T18:00:00.000Z ripe pears

In the second, the pantry declares its travel window, which is the 45 minutes that it needs to collect food and bring it back. It claims 12 cases under a key of its own choosing, and is then refused 30 more:

    > LOGIN example-token-for-eastside
    OK pantry eastside none
    > LIST
    PALLET p17 open 40 40 2099-01-06T18:00:00.000Z ripe pears
    OK
    > WINDOW 45
    OK
    > CLAIM monday-1 p17 12
    OK monday-1 p17 12 2027-01-06T10:45:00.000Z
    CLAIM eastside monday-1 held p17 12 2027-01-06T10:45:00.000Z
    PALLET p17 open 28 40 2099-01-06T18:00:00.000Z ripe pears
    > CLAIM monday-2 p17 30
    ERR not_enough the pallet has 28 cases available

Back in the first terminal, the bank has heard of the claim. When the driver arrives, it records the pickup and hands over the 12 cases:

    CLAIM eastside monday-1 held p17 12 2027-01-06T10:45:00.000Z
    PALLET p17 open 28 40 2099-01-06T18:00:00.000Z ripe pears
    > PICKUP eastside monday-1
    OK monday-1 p17 12 2027-01-06T10:45:00.000Z
    CLAIM eastside monday-1 collected p17 12 2027-01-06T10:45:00.000Z

## The protocol

A request is one line of UTF-8. Each gets one reply, in order, which is `OK …` or `ERR code reason`. A request is judged by the server's clock when its turn comes, and not when it was sent. So an `EXTEND` or a `PICKUP` that waits behind a large recall can get `lapsed`.

| Request | From | What it does | Reply |
|-|-|-|-|
| `LOGIN token` | anyone | Has to come first. The token is the rest of the line | `OK bank` or `OK pantry name minutes`, with `none` if it has no window yet |
| `LIST` | anyone | Lists the pallets that haven't expired or been recalled | `PALLET` lines, and then `OK` |
| `CLAIMS` | anyone | Lists a pantry's held claims, or for the bank, everyone's | `CLAIM` lines, and then `OK` |
| `NOTICES` | anyone | Lists a pantry's pending notices, or for the bank, everyone's, by pantry and then label | A `PALLET` line and a `NOTICE` line for each, and then `OK` |
| `PING` | anyone | Does nothing | `OK` |
| `POST label cases expires contents` | the bank | Offers a pallet, under a label that the bank has never used. `expires` is in RFC 3339 | `OK` |
| `PICKUP pantry key` | the bank | Records that a claim is being handed over | `OK key label cases deadline` |
| `WRITEOFF key label cases` | the bank | Takes cases off a pallet for good, under a key that the bank has never used | `OK` |
| `RECALL label reason` | the bank | Withdraws a pallet for good, even an expired one | `OK` |
| `WINDOW minutes` | a pantry | Declares its travel window, which is remembered | `OK` |
| `CLAIM key label cases` | a pantry | Claims that many cases or none, under a key that the pantry has never used | `OK key label cases deadline` |
| `EXTEND key minutes` | a pantry | Says that a held claim's trip will take that long in all, counted from when it was granted | `OK key label cases deadline` |
| `RELEASE key` | a pantry | Puts a claim's cases back on offer | `OK` |
| `ACK label` | a pantry | Says that it has pulled recalled food, which marks its notice done as it then stands | `OK` |

A line has up to 1,024 bytes, not counting its end, so a token has up to 1,018. Contents or a reason has up to 500. A name, label or key is up to 64 ASCII letters, digits, dots, dashes and underscores, and case matters. A pallet has up to a million cases, and a window or an extended trip is from a minute to a week.

### News

From its login on, a client is sent these lines as things change, between its replies. To start with the whole picture, send `LIST` and `CLAIMS`.

    PALLET label open|expired|recalled available posted expires contents
    CLAIM pantry key held|collected|released|lapsed|cancelled label cases deadline
    NOTICE pantry label pending|done cases reason

Everyone hears about pallets, but only its pantry and the bank hear about a claim or a notice. Each line replaces the last about the same thing, so if something changes several times before a client is ready, it gets only the latest.

### Claims

A claim is held for the pantry's travel window. If nobody has picked it up by that deadline, it lapses, and its cases go back on offer.

If a driver is late, send `EXTEND` before the deadline, as often as needed. The deadline moves to the end of the longer trip. If that's no later than the present one, nothing changes, and the reply gives the present one. If the food would expire first, the extension is refused and the claim keeps its deadline. An extended claim has the same cases and the same place in a write-off's order. It doesn't count toward the quota again, and the pantry's window stays as it was.

A claim can be cancelled while its pantry is offline, and that isn't sent at login. So **if you've been offline, check `CLAIMS` before you set out,** and only go for the claims that it lists.

### Write-offs and recalls

A write-off takes the pallet's available cases. If those are too few, its held claims are cancelled whole, the last granted first, until there are enough, and any cases left over go back on offer. Written-off cases count as claimed by the bank, so the posted count stays as it was. The refusals, in order, are `no_such_pallet`, `recalled`, `expired` and `not_enough`.

A recall cancels all of the pallet's held claims. Their cases return to its available count, but nobody can claim them. Both commands first lapse any of the pallet's claims whose deadlines have come, so those cases count as available.

Each pantry that has collected from a recalled pallet gets one notice, with the total that it collected. Straight after every login's reply, a pantry is sent its pending notices as `NOTICES` lists them, without the `OK`.

Recalling the pallet again for a new reason makes all of its notices pending, with that reason and the same cases, and changes nothing else. A reason that has been replaced is refused from then on. If the pallet has no notices, a repeat gets `OK` and changes nothing, whatever its reason. An `ACK` that crosses with a new reason counts for the new one, so **a pantry should check the reason in the `done` line that follows.**

### Sending again

After a lost reply, send the same line again. A refused claim or write-off doesn't use up its key.

- A `CLAIM` or an `EXTEND` gets its first reply, with the latest deadline, while the claim is held. Once the claim has ended, they get the refusal that says how, as does a `RELEASE` or a `PICKUP`.
- A `POST`, `WRITEOFF`, `RECALL` or `ACK` gets `OK` and changes nothing, unless the recall has had a new reason since.
- Posting an expired pallet again gets `OK` too, but offers nothing, so food that's still good needs a new label.

### Refusals

| Code | Meaning |
|-|-|
| `shelf_life` | The food has less time left than the pantry's window, or would expire before an extended trip ends, and the reason gives both times. An exact tie is granted |
| `recalled`, `expired` | The food has been recalled, or has expired |
| `not_enough` | Fewer cases are available, or for a write-off, available and held together. The reason says how many |
| `no_window`, `no_such_pallet`, `no_such_claim`, `no_such_notice` | That's missing |
| `key_reused`, `label_reused` | The name belongs to a different claim, write-off or pallet |
| `collected`, `released`, `lapsed`, `cancelled` | The claim has ended, in that way |
| `superseded` | A later `RECALL` of that pallet has replaced that reason |
| `quota` | The pantry has been granted 10,000 claims in this UTC day |
| `forbidden` | The command is for the other kind of client |
| `bad_request` | An argument is missing or out of range |
| `try_later` | Nothing was changed, as when the disk or the memory is full |
| `unsure` | It may have been saved, so send it again. Every other refusal changes nothing |
| `too_many_connections` | The client is already logged in on 50 connections. The server closes the new one |
| `login_first`, `bad_token`, `unknown_command` | The server also closes the connection |

The server may also end a connection with `BYE shutdown`, `full`, `timeout`, `too_long` or `failed`. `BYE failed` means that it couldn't finish a request, as when memory runs out. Treat any request that has had no reply as `unsure`: log in and send it again.

## Running a server

### Clients

`TOKENS` gives each client a name and a token. The name `bank` is the food bank, which has to be there, and every other is a pantry. It's read at startup, so adding or removing a client takes a restart. Make real tokens with `openssl rand -hex 16`. Connections aren't encrypted, so beyond a trusted network, put the server behind a TLS proxy or a VPN.

**Don't rename a pantry.** A new name is a new pantry, even with the same token. It isn't sent the old name's recall notices, and a claim that it resends is granted again. At startup, the server logs a warning for each name that has saved claims or notices and isn't in `TOKENS`, with its number of pending notices. Put that name back, or pass its notices on yourself, from the bank's `NOTICES`.

### Data

The data is kept in the folder that `DATA` names. If that's missing or empty, the server logs a warning and starts with no data. So **after the first start, set `DATA_THERE=1`,** which refuses such a start. If the log in that folder is cut short after a crash, as by an incomplete copy, the server still starts, and loses the changes that were cut off, even confirmed ones.

### Memory

The memory limit is `STET_MEMORY`, as in `STET_MEMORY=2G`, or else the container's or the machine's memory. Pallets, claims, write-offs, notices and replaced reasons are kept for good, so that a resend is always recognized. A million held claims with the longest names took about 1 GB.

New claims and pallets get `try_later` once the data is within 4 MB of 70% of the limit, or all that's in use is within 4 MB of 75%. With 64M, that's about 57,000 claims with long keys. Extensions stop 1 MB later. The rest is kept so that a recall of up to 50 held claims and 50 notices is still saved. Notices and write-offs slowly use that room up, and so can many clients that stop reading, until they're dropped. So **when claims start to get `try_later`, restart with a higher limit.**

A write-off or a recall is saved as one change, and other changes wait for it. One that cancelled a million claims took about a minute, and 4.5 GB at its peak. With the longest names, it can cancel about 100 claims for each MB of the limit that other data leaves free. With 256M that was 25,000 claims, or 50,000 with short names and labels.

A larger one may get `try_later`, `unsure` or `BYE failed`, and is then saved whole or not at all. **Until a recall gets `OK`, stop handing that food over yourself.** Restart with a higher limit, and send it again. To do without a restart, write off the pallet's available cases and then its held ones, a part at a time, and recall it when few claims are left.

### Connections

The server has a place for one connection for each 640 KB of its memory limit, so it has 204 with 128M and 819 with 512M. It also has no more than about 700 for each 1,024 files that it may open (`ulimit -Hn`). The pantries together can have all but eight places, and after that a pantry's login gets `BYE full`. That leaves five for the bank, and three for clients that are still logging in.

The server can't tell who's calling until the login arrives, so in a burst of new connections even the bank can get `BYE full`, and should try again at once. One public address may also be held to half of the places, so put any proxy on the same machine or a private network.

## What's proved

A test tries some examples, but a proof covers every case. It's proved that the server's records never lose a case or promise it twice, and that sending a claim again takes no more cases. No pantry is granted food that would expire before its trip ends, and no pickup is recorded of food that has expired or been recalled. A recall ends every claim that's still held on the food, and records a notice for each pantry that has collected any. It's only tested that the news and the notices then reach the pantries, that the records survive a crash, and that a recall can be saved when memory is short.

The rest of this page is for programmers, and `stet prove --list-claims` has the exact wording. The proofs trust the libraries that store the tables and that say whose token a client sent.

**Every change that the server can save** keeps these rules, which are also checked before each save:
- A pallet's available, held, collected and written-off cases equal what was posted, which never changes. Each write-off is counted once, and is never changed or forgotten.
- No claim is granted or extended on food that won't last the trip. Nothing is granted, extended or picked up from a pallet that has expired or been recalled, and once it's marked as either, it never opens again.
- No pallet is marked expired early. A claim only lapses once its deadline has come, and is only extended, picked up or cancelled before then. Only a write-off or a recall of its pallet cancels it.
- A claim is never forgotten or resized, and never changes once it has ended. An extension only moves its deadline later, and keeps when it was granted and its place in a write-off's order.
- A notice is only made by a recall, and is never forgotten or resized. It only changes by being done, or by becoming pending with a new reason. A replaced reason never comes back.

**Each command** is proved from after it's parsed until before it's saved and its reply is worded. The proofs say what it does if it finishes, and that it finishes is only tested, so even a recall can fail when the disk or the memory is full.
- A refused command changes nothing. Nor does a repeated post, claim or write-off, an extension that adds no time, a recall that has no notice to give a new reason to, or an acknowledgment of a notice that's done.
- A post, claim, extension, release, pickup or acknowledgment is accepted exactly when the protocol says, and saves what was asked for. A new claim from a pantry with a window is told if the food is recalled or won't last.
- A release or a lapse puts all of a claim's cases back, and a pickup tells the bank to hand over just what was claimed. No command on one claim changes another.
- A new write-off of an open pallet is accepted exactly when the available and held cases are enough, and takes just what was asked for. Adding up the held cases is only tested. It ends only that pallet's held claims, lapses those that are overdue, and cancels the last granted first until it has enough. It doesn't stop sooner, unless it has cancelled every held claim, or one for each case that it takes.
- Any posted pallet can be recalled, except for a reason that's saved as replaced. That no other reason is saved as replaced is only tested.
- A first recall ends just that pallet's held claims, and gives a pending notice to just the pantries that collected from it. That a notice's count is the exact total is only tested. A later recall gives its reason to all of those notices, makes pending the ones that had another, and changes no pallet, claim or other notice.

**Each client is kept to its own part:**
- Only a connection that logged in as the bank posts, records pickups, writes off or recalls. It changes no window, and can't mark a notice done.
- A pantry acts only under its own name, and leaves other pantries' claims, windows and notices as they were.
- Given the same pallets, whose counts are public, the reply to `WINDOW`, `CLAIM`, `EXTEND`, `RELEASE` or `ACK` doesn't depend on other pantries' claims, windows or notices. This says nothing about how long it takes.
- The claims and notices that are looked up for a pantry's listings and news are all its own. That no other line gives away a claim, a window or a notice is only tested.
- In the server's count of who's logged in, the pantries always leave five places, and the bank is given one whenever it has fewer than 50. That this count matches the real connections and places is only tested.

**No batch of news skips a change** that the client may see, in data that this server wrote. Each change is in the batch as it now stands, or is left for a later one. Each batch moves the client on, and it only counts as caught up when nothing is left. That a connection keeps its place between batches, wakes for news and sends the lines is only tested.

## What's only tested

Besides the gaps that are named above, these things are only tested:

- Requests are parsed correctly and reach the right functions, and replies and news have the right text.
- Each refusal has the right code, where that isn't proved above, as for a claim that has ended or is unknown.
- A good token is accepted, and each client is held to 50 connections.
- `LIST` and `CLAIMS` leave out only what has reached its time, and `NOTICES` and each login give every pending notice, in order.
- Claims count toward the quota, and extensions don't.
- The timers run, so claims lapse and pallets expire soon after their times.
- Simultaneous requests take effect one at a time, and what's confirmed survives a crash, a power loss or a bad disk.
- The room for recalls is kept when claims have filled the memory, and a request that can't be finished isn't left without a word.
- The server warns of names that have left `TOKENS`.
- Data from before write-offs, recalls, extensions or new reasons still opens, and its claims and notices work with the newer commands.

`stet test --scripts` runs the tests. Most of them run the whole server on a simulated network, disk and clock. Others compare its replies and news with a plain model, check that the rules refuse bad changes, and try write-offs of up to 5,000 claims. The scripts in test/ run the real build with 200 pantries at once, with 5,000 notices, and with its memory or connections used up. slow/largest_pallet.stet, which is run by hand, extends and cancels a million claims.
