// These tests run the real main on a simulated network, disk and clock.
import server/scenarios { checkpoint, power_loss, send_sigterm, start, write_bytes }

with scenarios

fn with_server(scenario: fn()) {
  scenarios.run(main, settings: ["--listen", "127.0.0.1:8090"], scenario)
}

// Sends a request on the named connection, which stays open. Returns the reply, which is empty if
// there wasn't one.
fn ask(connection: Str, request: Str) -> Text {
  write_bytes(connection, "{request}\n", 10s).bytes().utf8_lossy().trim_end()
}

// Like `ask`, but a refusal is cut down to its code.
fn outcome(connection: Str, request: Str) -> Text {
  reply = ask(connection, request)
  if reply.words().list() is ["ERR", code, ..] { code } else { reply }
}

const far_off = "2999-01-01T00:00:00.000Z"

test "a label names one pallet, even after a power failure" {
  with_server(() => {
    expect outcome("bank", "POST p1 40 {far_off} pears") == "OK"
    power_loss()
    start([])
    expect outcome("again", "POST p1 40 {far_off} pears") == "OK"
    expect outcome("again", "POST p1 41 {far_off} pears") == "label_reused"
    expect outcome("again", "POST p1 40 {far_off} plums") == "label_reused"
    expect outcome("again", "POST p1 40 2998-01-01T00:00:00Z pears") == "label_reused"
  })
}

test "food that has expired can't be posted" {
  with_server(() => {
    expect outcome("bank", "POST p1 40 1960-01-01T00:00:00Z pears") == "expired"
  })
}

test "a line that isn't a command closes the connection, but a bad argument doesn't" {
  with_server(() => {
    expect ask("bank", "POST p1") == "ERR bad_request write POST label cases expires contents"
    reply = write_bytes("bank", "HELLO\nPOST p1 40 {far_off} pears\n", 1s)
    expect reply.bytes() == "ERR unknown_command there's no such command\n"
    expect reply.is_closed()
    expect ask("long", "x".repeat(1_025)) == "BYE too_long"
  })
}

test "a shutdown doesn't wait for an idle client" {
  with_server(() => {
    expect outcome("bank", "POST p1 40 {far_off} pears") == "OK"
    since = checkpoint()
    send_sigterm()
    expect since.exit_codes() == [0]
    expect checkpoint().at - since.at < 1000
    expect write_bytes("bank", "", 1s).bytes() == "BYE shutdown\n"
  })
}
