const noon = "2027-01-06T12:00:00Z"

// TOKENS can hold any text that has no line breaks, and no whitespace around it.
test "a login gives back the token just as it was written" (pieces: List<Text>) {
  token = pieces.join(each(" ", "  ", "\t")).replace("\n", "").replace("\r", "").trim()
  line = each("LOGIN {token}", " LOGIN \t {token} ", "LOGIN\t{token}")
  if token.is_empty() {
    expect parse_login(line) fails :login_first
  } else {
    expect parse_login(line) == token
  }
}

expect parse_login("LOGINS token") fails :login_first

test "a post is parsed, whatever its spacing and its time zone" {
  expected = Request.by_bank(:post("P-1", 40, Moment.from_seconds(1_799_236_800), "crème fraîche"))
  expect parse("POST P-1 40 {noon} crème fraîche") == expected
  expect parse(" POST  P-1 40 2027-01-06T07:00:00-05:00 crème \t fraîche ") == expected
}

test "a count has to be a whole number in range" {
  cases = each("0", "-1", "+1", "1.5", "1000001", "99999999999999999999", "ten")
  expect parse("POST p {cases} {noon} pears") fails :bad_request(_)
}

test "contents or a reason can't pass for another line, or control a terminal" {
  contents = each("a\u{1b}[2J", "a\u{0}", "a\u{85}OK", "a\u{2028}OK", "x".repeat(501))
  expect parse("POST p 1 {noon} {contents}") fails :bad_request(_)
  expect parse("RECALL p {contents}") fails :bad_request(_)
}

test "a window is from a minute to a week" {
  expect parse("WINDOW 1") == :by_pantry(:set_window(1m))
  expect parse("WINDOW 10080") == :by_pantry(:set_window(168h))
  expect parse(
    "WINDOW {each("0", "-5", "10081", "9223372036854775807", "30m", "")}"
  ) fails :bad_request(_)
}

test "an extension's minutes have a window's range" {
  expect parse("EXTEND k 1") == :by_pantry(:extend("k", 1m))
  expect parse("EXTEND k 10080") == :by_pantry(:extend("k", 168h))
  minutes = each("0", "-5", "10081", "9223372036854775807", "30m", "", "1 more")
  expect parse("EXTEND k {minutes}") fails :bad_request(_)
}

expect parse("POST a/b 1 {noon} pears") fails :bad_request(_)
expect parse("POST {"x".repeat(65)} 1 {noon} pears") fails :bad_request(_)
expect parse("POST p 1 2027-02-30T12:00:00Z pears") fails :bad_request(_)
expect parse("POST p 1 2027-01-06T12:00:00 pears") fails :bad_request(_)
expect parse("WRITEOFF w p {each("0", "1000001", "", "1 more")}") fails :bad_request(_)
expect parse("RECALL p  broken \t glass ") == :by_bank(:recall("p", "broken glass"))
expect parse([0xff]) fails :bad_request(_)

test "no line makes the parser panic" (line: List<u8>) {
  _ = parse(line) catch _ { return }
}
