// Logging in, the lines that end a connection, and how many connections a client may have.
import tasks
import server/scenarios { close, set_disk_fault, wait, write_bytes }
import ../clients {
  ask, exchange, far_off, hear, login, now, outcome, post_until_idle_clients_stall, wait_until,
  with_pallet, with_server,
}
import ../main

with scenarios

// ## Logins and lines

test "a token says who the client is" {
  with_server(() => {
    expect ask("one", login("bank")) == "OK bank"
    expect ask("two", "{login("cy")}\r") == "OK pantry cy none"
  })
}

test "a token can be a phrase" {
  settings = ["TOKENS=bank:correct horse battery staple", "--listen", "127.0.0.1:8090"]
  scenarios.run(main.main, settings: settings, () => {
    expect ask("bank", "LOGIN correct horse battery staple") == "OK bank"
  })
}

test "a pantry can't become another client by logging in again" {
  with_pallet(() => {
    expect outcome("bo", "CLAIM k p1 4") == "OK"
    expect outcome("ann", login(each("bank", "bo"))) == "bad_request"
    expect outcome("ann", "PICKUP bo k") == "forbidden"
    expect outcome("ann", "RELEASE k") == "no_such_claim"
  })
}

test "a client without a good token is disconnected, and its later lines aren't run" {
  with_server(() => {
    (greeting, code) =
      each(("LOGIN bank", "bad_token"), ("LOGIN", "login_first"), ("PING", "login_first"))
    reply = write_bytes("stranger", "{greeting}\nPOST p1 40 {far_off} pears\n", 1s)
    expect reply.bytes().utf8_lossy().lines().size == 1
    expect reply.bytes().starts_with("ERR {code} ") and reply.is_closed()
    expect outcome("bank", "POST p1 7 {far_off} plums") == "OK"
  })
}

test "only a client that has logged in may stay silent" {
  with_server(() => {
    _ = write_bytes("stranger", "", 1s)
    wait(1m)
    expect write_bytes("stranger", "", 1s).is_closed()
    wait(24h)
    expect ask("ann", "\nPING") == "OK"
  })
}

test "a line that isn't a command closes the connection, but a bad argument doesn't" {
  with_server(() => {
    expect ask("bank", "POST p1") == "ERR bad_request write POST label cases expires contents"
    reply = write_bytes("bank", "HELLO\nPOST p1 40 {far_off} pears\n", 1s)
    expect reply.bytes() == "ERR unknown_command there's no such command\n"
    expect reply.is_closed()
    expect ask("ann", "x".repeat(1_025)) == "BYE too_long"
  })
}

test "a request's form is checked before who sent it, and a command has to be in capitals" {
  with_server(() => {
    expect ask("ann", "POST p12 0 {far_off} pears")
      == "ERR bad_request cases is a number from 1 to 1000000"
    expect outcome("ann", "POST p12 1 {far_off} pears") == "forbidden"
    expect ask("bank", "WINDOW 0") == "ERR bad_request minutes is a number from 1 to 10080"
    expect outcome("bank", "WINDOW 1") == "forbidden"
    expect ask("bank", "LIST all") == "ERR bad_request write LIST"

    reply = write_bytes("bank", "ping\n", 1s)
    expect reply.bytes().starts_with("ERR unknown_command ") and reply.is_closed()
  })
}

test "a line has up to 1,024 bytes, not counting its end" {
  with_server(() => {
    expect ask("ann", "PING".pad_end(1_024)) == "OK"
    expect ask("ann", "PING".pad_end(1_025)) == "BYE too_long"
  })
}

test "a client has 30 seconds to finish a line that it has begun" {
  with_server(() => {
    begun = now()
    expect exchange("bank", "PIN") == ""
    wait_until(begun + 28s)
    expect hear("bank") == ""

    wait_until(begun + 30s)
    reply = write_bytes("bank", "", 1s)
    expect reply.bytes() == "BYE timeout\n" and reply.is_closed()
  })
}

// ## Each client's share of the connections

// Logs in on this many new connections, and returns how many were let in.
fn connect_many(client: Str, prefix: Str, count: Int) -> Int {
  replies = tasks.map_index(count, i => outcome("{client}/{prefix}{i}", login(client)))
  expect replies.all(reply => reply is "OK" | "too_many_connections")
  replies.count(reply => reply == "OK")
}

type Attempts = Int where 0 <= it <= 100

test "however many connections a client opens at once, it gets 50, and so does every other" (
  attempts: [Attempts; 3],
) {
  with_server(() => {
    clients = ["bank", "ann", "bo"]
    admitted = tasks.map_index(3, i => connect_many(clients[i], "", attempts[i]))

    // Each had one connection already, which still works.
    for i, client in clients {
      expect admitted[i] == min(attempts[i], 49)
      expect ask(client, "PING") == "OK"
    }
  })
}

type Ending = hangs_up | hangs_up_in_a_claim | bad_command | long_line | half_a_line | stops_reading

test "however a connection ends, its client can open one more in its place" {
  with_pallet(() => {
    ending = each(Ending.all)
    if ending is :stops_reading { _ = post_until_idle_clients_stall() }
    expect connect_many("ann", "first", 50) == 49

    match ending {
      :hangs_up => close("ann")
      :hangs_up_in_a_claim => {
        set_disk_fault(:slow(5s))
        _ = exchange("ann", "CLAIM k p1 4\n")
        close("ann")
      }
      :bad_command => expect outcome("ann", "HELLO") == "unknown_command"
      :long_line => expect ask("ann", "x".repeat(1_025)) == "BYE too_long"
      :half_a_line => _ = exchange("ann", "CLAIM k")
      :stops_reading => {}
    }

    wait(2m)
    expect connect_many("ann", "second", 2) == 1
  })
}
