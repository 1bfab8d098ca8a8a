# Pantry surplus claim server

A TCP server that announces a food bank's surplus pallets to pantries, and grants claims on their cases. It refuses a claim if the food would expire before the pantry's trip ends. Everything that it confirms is on disk first.

## Running it

    stet build
    export TOKENS=bank:example-token-for-the-bank,eastside:example-token-for-eastside
    DATA=data tmp/main --listen 127.0.0.1:9000

`TOKENS` gives each client a name and a token. The name `bank` is the food bank, and every other is a pantry. Make real tokens with `openssl rand -hex 16`. Connections aren't encrypted, so beyond a trusted network, put the server behind a TLS proxy or a VPN.

Connect with any line-based client, such as `nc 127.0.0.1 9000`. Here `>` marks what's sent. First the food bank:

    > LOGIN example-token-for-the-bank
    OK bank
    > POST p17 40 2099-01-06T18:00:00Z ripe pears
    OK
    PALLET p17 open 40 40 2099-01-06T18:00:00.000Z ripe pears

And then a pantry:

    > LOGIN example-token-for-eastside
    OK pantry eastside none
    > LIST
    PALLET p17 open 40 40 2099-01-06T18:00:00.000Z ripe pears
    OK
    > WINDOW 45
    OK
    > CLAIM monday-1 p17 12
    OK monday-1 p17 12 2027-01-06T10:45:00.000Z
    CLAIM eastside monday-1 held p17 12 2027-01-06T10:45:00.000Z
    PALLET p17 open 28 40 2099-01-06T18:00:00.000Z ripe pears
    > CLAIM monday-2 p17 30
    ERR not_enough the pallet has 28 cases available
    > RELEASE monday-1
    OK
    CLAIM eastside monday-1 released p17 12 2027-01-06T10:45:00.000Z
    PALLET p17 open 40 40 2099-01-06T18:00:00.000Z ripe pears

## The protocol

A request is one line of UTF-8. Each gets one reply, in order, which is `OK …` or `ERR code reason`.

| Request | From | What it does | Reply |
|-|-|-|-|
| `LOGIN token` | anyone | Has to come first | `OK bank` or `OK pantry name minutes`, with `none` if it has no window yet |
| `LIST` | anyone | Lists the pallets that haven't expired | `PALLET` lines, and then `OK` |
| `CLAIMS` | anyone | Lists a pantry's held claims, or for the bank, everyone's | `CLAIM` lines, and then `OK` |
| `PING` | anyone | Nothing | `OK` |
| `POST label cases expires contents` | the bank | Offers a pallet, under a label that the bank has never used. `expires` is in RFC 3339 | `OK` |
| `PICKUP pantry key` | the bank | Records that a claim is being handed over | `OK key label cases deadline` |
| `WINDOW minutes` | a pantry | Declares its travel window, which is remembered | `OK` |
| `CLAIM key label cases` | a pantry | Claims that many cases or none, under a key that the pantry has never used | `OK key label cases deadline` |
| `RELEASE key` | a pantry | Puts a claim's cases back on offer | `OK` |

**News.** From its login on, a client is sent these lines as things change, between its replies. To start with the whole picture, send `LIST` and `CLAIMS`.

    PALLET label open|expired available posted expires contents
    CLAIM pantry key held|collected|released|lapsed label cases deadline

Everyone hears about pallets, but only its pantry and the bank hear about a claim. Each line replaces the last about the same thing, so if something changes several times before a client is ready, it gets only the latest.

**Claims that nobody picks up.** A claim is held for the pantry's travel window. At that deadline it lapses, and its cases go back on offer.

**Sending again.** After a lost reply, send the same line again. A claim that's still held gets its first reply. One that has ended gets `ERR collected`, `released` or `lapsed`, as does a repeated `RELEASE` or `PICKUP`. A repeated `POST` gets `OK`. A refused claim doesn't use up its key.

| Code | Meaning |
|-|-|
| `shelf_life` | The food has less time left than the pantry's window, and the reason gives both. An exact tie is granted |
| `expired` | The food has expired |
| `not_enough` | Fewer cases are available |
| `no_window`, `no_such_pallet`, `no_such_claim` | That's missing |
| `key_reused`, `label_reused` | The name belongs to a different claim or pallet |
| `collected`, `released`, `lapsed` | The claim has ended, in that way |
| `quota` | The pantry has been granted 10,000 claims in this UTC day |
| `forbidden` | The command is for the other kind of client |
| `bad_request` | An argument is missing or out of range |
| `try_later` | Nothing was changed, as when the disk is full |
| `unsure` | It may have been saved, so send it again. Every other refusal changes nothing |
| `login_first`, `bad_token`, `unknown_command` | The server also closes the connection |

The server may also end a connection with `BYE shutdown`, `full`, `timeout` or `too_long`.

**Limits.** A line has up to 1,024 bytes, and contents up to 500. A name, label or key is up to 64 ASCII letters, digits, dots, dashes and underscores, and case matters. A pallet has up to a million cases, and a window is from a minute to a week. Pallets and claims are kept for good, so that a resend is always recognized. A quarter of a million claims took about 70 MB of memory.

## What's proved

These hold for every change that the server can save. The proofs take the store library's word for how its tables work.
- A pallet's available cases, plus those in its held and collected claims, equal what was posted. What was posted never changes.
- No claim is granted when the shelf life is shorter than the pantry's window, and no pickup is recorded once the claim's deadline has passed or the food has expired.
- A claim is never forgotten or resized, and ends at most once.

These are about the functions in src/claims.stet that the commands call:
- A claim under a key that the pantry has used before changes nothing, and nor does one that's refused.
- A new claim from a pantry with a window is granted exactly when the food will last, the cases are there and the pantry is within its quota. It takes just the cases that were asked for. If the food won't last, that's the reason given.
- A claim can be released or picked up exactly while it's held and before its deadline. A release or a lapse puts all of its cases back.

## What's only tested

Parsing and the text of replies, logins and who may do or see what, listings and news, counting toward the quota, and that claims lapse and pallets expire on time. So is the store's part: that simultaneous requests take effect one at a time, and that what's confirmed survives a crash, a power loss or a bad disk.

src/main.tests runs the whole server on a simulated network, disk and clock, src/model.tests compares the state with a plain model, and test/run.stet has 200 pantries claim at once from the real build.
