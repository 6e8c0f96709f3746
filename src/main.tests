// These tests run the real main on a simulated network, disk and clock.
import tasks
import server/scenarios {
  checkpoint, power_loss, send_sigterm, start, write_bytes, write_bytes_until,
}

with scenarios

const tokens = "TOKENS=ann:ann-0123456789abcdef,bob:bob-0123456789abcdef"

fn with_server(scenario: fn()) {
  scenarios.run(main, settings: ["--listen", "127.0.0.1:8090", tokens], scenario)
}

// Sends a request on the named connection, which stays open. Returns the reply, which is empty if
// there wasn't one.
fn send(connection: Str, request: Str) -> Text {
  write_bytes(connection, "{request}\n", 10s).bytes().utf8_lossy().trim_end()
}

// Opens a connection that has the engineer's name.
fn sign_in(engineer: Str) {
  expect send(engineer, "AUTH {engineer}-0123456789abcdef") == "OK engineer={engineer}"
}

// Sends a request that should be rejected, and returns the word after ERR.
fn refusal(connection: Str, request: Str) -> Text {
  reply = send(connection, request)
  ["ERR", word, ..] = reply.words().list()[..] else return reply
  word
}

// ## Connections

test "nothing runs without a valid token" {
  with_server(() => {
    first_line = each("TABLES", "AUTH", "AUTH ann", "AUTH eve-0123456789abcdef")
    reply = write_bytes("stranger", "{first_line}\nTABLE steel 1:1\n", 1s)
    expect reply.bytes().starts_with("ERR auth ") and reply.is_closed()

    sign_in("ann")
    expect send("ann", "TABLES") == "OK"
  })
}

test "a mistyped command leaves the connection open, and an overlong line closes it" {
  with_server(() => {
    sign_in("ann")
    expect refusal("ann", "TABEL steel") == "unknown"
    expect refusal("ann", "TABLE") == "args"
    expect refusal("ann", "TABLE {"x".repeat(1 << 20)}") == "too_long"
  })
}

test "a shutdown doesn't wait for an idle client" {
  with_server(() => {
    sign_in("ann")
    since = checkpoint()
    send_sigterm()
    expect since.exit_codes() == [0]
    expect checkpoint().at - since.at < 1000
  })
}

// ## Damage tables

test "a damage table is shared, survives a power failure, and never changes" {
  with_server(() => {
    sign_in("ann")
    expect send("ann", "TABLE steel 4:10 8:100") == "OK"
    power_loss()
    start([])

    sign_in("bob")
    expect send("bob", "TABLE steel 4:10 8:100") == "OK"
    expect refusal("bob", "TABLE steel 4:10 8:101") == "exists"
    expect send("bob", "TABLE steel") == "OK 4:10 8:100"
    expect send("bob", "TABLES") == "table steel\nOK"
    expect refusal("bob", "TABLE iron") == "no_table"
  })
}

test "a malformed damage table is refused" {
  with_server(() => {
    sign_in("ann")
    for rows in ["4", "4:1 4:2", "8:1 4:2", "4:2 8:1"] {
      expect refusal("ann", "TABLE steel {rows}") == "bad_table"
    }

    for rows in ["0:1", "4:-1", "4:1.5", "4:9223372036854775808"] {
      expect refusal("ann", "TABLE steel {rows}") == "bad_number"
    }

    expect refusal("ann", "TABLE a=b 4:1") == "bad_name"
  })
}

test "when two engineers give one name to different tables at once, only one succeeds" {
  with_server(() => {
    for engineer in ["ann", "bob"] { sign_in(engineer) }
    replies = simulate(only: [], () => {
      tasks.map_index(2, i => refusal(["ann", "bob"][i], "TABLE steel 1:{i}"))
    })

    expect replies.sorted() == ["OK", "exists"]
  })
}
