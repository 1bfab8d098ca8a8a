// Parses a line into a request. README.md lists the commands.
import time
import ./refusal { Refusal }
import ./terms { Cases, ClaimKey, Contents, Label, Name, Reason, Trip, Window, WriteOffKey }

// Requests are grouped by who may make them.
pub type Request =
  | ping
  | list_pallets
  | list_claims
  | list_notices
  | by_bank(BankCommand)
  | by_pantry(PantryCommand)

pub type BankCommand =
  | post(label: Label, cases: Cases, expires: Moment, contents: Contents)
  | pick_up(pantry: Name, key: ClaimKey)
  | write_off(key: WriteOffKey, label: Label, cases: Cases)
  | recall(label: Label, reason: Reason)

pub type PantryCommand =
  | set_window(Window)
  | claim_cases(key: ClaimKey, label: Label, cases: Cases)
  | extend(key: ClaimKey, trip: Trip)
  | release(ClaimKey)
  | acknowledge(Label)

// Parses a connection's first line, and returns its token, which may have spaces in it.
pub fn parse_login(line: [u8]) -> Text {
  text = line.utf8() else fail Refusal.login_first
  ["LOGIN", _, ..] = text.words().list() else fail Refusal.login_first
  text.trim().trim_prefix("LOGIN").trim()
}

pub fn parse(line: [u8]) -> Request {
  text = line.utf8() else fail Refusal.bad_request("a line has to be UTF-8")
  words = text.words().list()
  match words[..] {
    ["PING"] => :ping
    ["LIST"] => :list_pallets
    ["CLAIMS"] => :list_claims
    ["NOTICES"] => :list_notices
    ["POST", label, cases, expires, _, ..] => :by_bank(
      :post(parse_label(label), parse_cases(cases), parse_time(expires), parse_contents(words[4..]))
    )
    ["PICKUP", pantry, key] => :by_bank(:pick_up(parse_name(pantry), parse_claim_key(key)))
    ["WRITEOFF", key, label, cases] =>
      :by_bank(:write_off(parse_write_off_key(key), parse_label(label), parse_cases(cases)))
    ["RECALL", label, _, ..] => :by_bank(:recall(parse_label(label), parse_reason(words[2..])))
    ["WINDOW", minutes] => :by_pantry(:set_window(parse_window(minutes)))
    ["CLAIM", key, label, cases] =>
      :by_pantry(:claim_cases(parse_claim_key(key), parse_label(label), parse_cases(cases)))
    ["EXTEND", key, minutes] => :by_pantry(:extend(parse_claim_key(key), parse_trip(minutes)))
    ["RELEASE", key] => :by_pantry(:release(parse_claim_key(key)))
    ["ACK", label] => :by_pantry(:acknowledge(parse_label(label)))
    ["LOGIN", ..] => fail Refusal.bad_request("you've already logged in")
    ["PING", ..] => fail usage("PING")
    ["LIST", ..] => fail usage("LIST")
    ["CLAIMS", ..] => fail usage("CLAIMS")
    ["NOTICES", ..] => fail usage("NOTICES")
    ["POST", ..] => fail usage("POST label cases expires contents")
    ["PICKUP", ..] => fail usage("PICKUP pantry key")
    ["WRITEOFF", ..] => fail usage("WRITEOFF key label cases")
    ["RECALL", ..] => fail usage("RECALL label reason")
    ["WINDOW", ..] => fail usage("WINDOW minutes")
    ["CLAIM", ..] => fail usage("CLAIM key label cases")
    ["EXTEND", ..] => fail usage("EXTEND key minutes")
    ["RELEASE", ..] => fail usage("RELEASE key")
    ["ACK", ..] => fail usage("ACK label")
    else => fail Refusal.unknown_command
  }
}

fn usage(form: Str) -> Refusal { :bad_request("write {form}") }

fn bad_name(what: Str) -> Refusal {
  :bad_request(
    "{what} is up to {terms.max_name_size} letters, digits, dots, dashes and underscores"
  )
}

fn parse_name(word: Str) -> Name { Name.of(word) else fail bad_name("a name") }
fn parse_label(word: Str) -> Label { Label.of(word) else fail bad_name("a label") }
fn parse_claim_key(word: Str) -> ClaimKey { ClaimKey.of(word) else fail bad_name("a key") }

fn parse_write_off_key(word: Str) -> WriteOffKey {
  WriteOffKey.of(word) else fail bad_name("a key")
}

fn parse_cases(word: Str) -> Cases {
  if word.parse_digits(10) is some(number) and Cases.of(number) is some(cases) { return cases }
  fail Refusal.bad_request("cases is a number from 1 to {terms.max_cases}")
}

fn parse_window(word: Str) -> Window { Window.of(parse_minutes(word)) else fail bad_minutes() }
fn parse_trip(word: Str) -> Trip { Trip.of(parse_minutes(word)) else fail bad_minutes() }
fn parse_minutes(word: Str) -> Duration { (word.parse_digits(10) else fail bad_minutes()) * 1m }

fn bad_minutes() -> Refusal {
  :bad_request("minutes is a number from 1 to {terms.max_window_minutes}")
}

fn parse_time(word: Str) -> Moment {
  time.parse(word) else fail Refusal.bad_request("a time is written like 2027-01-06T17:00:00Z")
}

fn parse_contents(words: [Str]) -> Contents { parse_text(words, "contents") }
fn parse_reason(words: [Str]) -> Reason { parse_text(words, "a reason") }

fn parse_text(words: [Str], what: Str) -> Contents {
  Contents.of(words.join(" "))
    else fail Refusal.bad_request("{what} is up to {terms.max_contents_size} bytes of plain text")
}
