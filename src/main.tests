// These tests run the real main on a simulated network, disk and clock. A helper that several
// sections share is at the top, and any other is just above its first use.
import random
import tasks
import server/scenarios {
  becomes_true, checkpoint, close, count_writes_containing, power_loss, send_sigterm,
  set_disk_fault, start, write_bytes, wait,
}

import ./model { Model }

with scenarios

const tokens = "TOKENS=ann:ann-0123456789abcdef,bob:bob-0123456789abcdef"

fn with_server(scenario: fn()) {
  scenarios.run(main, settings: ["--listen", "127.0.0.1:8090", tokens], scenario)
}

// Sends a request on the named connection, which stays open. Returns the reply, which is empty if
// there wasn't one.
fn send(connection: Str, request: Str) -> Text {
  write_bytes(connection, "{request}\n", 10s).bytes().utf8_lossy().trim_end()
}

fn sign_in_as(connection: Str, engineer: Str) {
  expect send(connection, "AUTH {engineer}-0123456789abcdef") == "OK engineer={engineer}"
}

// Opens a connection that has the engineer's name.
fn sign_in(engineer: Str) { sign_in_as(engineer, engineer) }

// Sends a request that should be rejected, and returns the word after ERR.
fn refusal(connection: Str, request: Str) -> Text {
  reply = send(connection, request)
  ["ERR", word, ..] = reply.words().list()[..] else return reply
  word
}

// Sends requests that should all succeed.
fn accept(connection: Str, requests: [Str]) {
  for request in requests { expect send(connection, request).starts_with("OK") }
}

// Returns every value that a reply gives for this key, with spaces between them.
fn column(reply: Str, key: Str) -> Text {
  reply.words().list().filter_map(word => word.strip_prefix("{key}=")).join(" ")
}

// Signs in on a new connection, and opens a channel there.
fn open_as(connection: Str, engineer: Str, channel: Str) {
  sign_in_as(connection, engineer)
  accept(connection, ["OPEN {channel}"])
}

// Has Ann save the table `steel`, and then load a channel and open it.
fn open_record(channel: Str, start_and_readings: Str) {
  sign_in("ann")
  accept("ann", ["TABLE steel 5:1 100:1000"])
  accept("ann", ["LOAD {channel} {start_and_readings}", "OPEN {channel}"])
}

// Has both engineers open a record with a spike at tick 3.
fn open_spiky_record() {
  open_record("deck", "0 0 10 0 900 0 10 0")
  open_as("bob", "bob", "deck")
}

fn damage_seen_by(connection: Str) -> Text {
  column(send(connection, "COUNT 0 8192 steel 0").cut_last('\n').1 else "", "damage")
}

fn repair_lines(request: Str) -> List<Text> {
  send("ann", request).lines().filter(line => line.starts_with("repair ")).map(line => "{line}")
}

fn wait_for_summaries(connection: Str) {
  expect becomes_true(5s, () => column(send(connection, "CHANNELS"), "summaries") == "current")
}

// ## Connections

test "nothing runs without a valid token" {
  with_server(() => {
    first_line = each("TABLES", "AUTH", "AUTH ann", "AUTH eve-0123456789abcdef")
    reply = write_bytes("stranger", "{first_line}\nTABLE steel 1:1\n", 1s)
    expect reply.bytes().starts_with("ERR auth ") and reply.is_closed()

    sign_in("ann")
    expect send("ann", "TABLES") == "OK"
  })
}

test "an overlong line closes a connection that hasn't signed in" {
  with_server(() => {
    reply = write_bytes("stranger", "AUTH {"x".repeat(1_024)}\n", 1s)
    expect reply.bytes().starts_with("ERR too_long ") and reply.is_closed()
  })
}

test "a line that stalls for 30 s closes the connection, with no reply and nothing stored" {
  with_server(() => {
    sign_in("ann")
    early = write_bytes("ann", "LOAD deck 0 1", 29s)
    expect early.bytes().is_empty() and not early.is_closed()
    late = write_bytes("ann", "", 2s)
    expect late.bytes().is_empty() and late.is_closed()

    sign_in("bob")
    expect send("bob", "CHANNELS") == "OK"
  })
}

test "a shutdown doesn't wait for an idle client" {
  with_server(() => {
    sign_in("ann")
    since = checkpoint()
    send_sigterm()
    expect since.exit_codes() == [0]
    expect checkpoint().at - since.at < 1000
  })
}

// ## Lines

test "a mistyped command or an overlong line leaves the connection open" {
  with_server(() => {
    sign_in("ann")
    expect refusal("ann", "TABEL steel") == "unknown"
    expect refusal("ann", "TABLE") == "args"
    expect refusal("ann", "TABLE {"x".repeat(1 << 20)}") == "too_long"
    expect send("ann", "TABLES") == "OK"
  })
}

test "each command refuses the wrong number of arguments, before it looks at them" {
  with_server(() => {
    sign_in("ann")
    for command in "TABLES CHANNELS UNDO DISCARD DRAFT REBASE HISTORY".words() {
      expect refusal("ann", "{command} =") == "args"
    }

    for command in "OPEN READ REPAIRS COUNT MASK DRIFT DESPIKE RETRACT".words() {
      expect refusal("ann", command) == "args"
      expect refusal("ann", "{command} = = = = =") == "args"
    }

    expect refusal("ann", "LOAD = =") == "args"
  })
}

test "spaces, tabs, CRLF and the spelling of numbers are loose, but commands are exact" {
  with_server(() => {
    sign_in("ann")
    expect send("ann", "  LOAD\tdeck 0 +5 -0 007\r") == "OK added=3"
    accept("ann", ["OPEN deck"])
    expect column(send("ann", "READ 0 3"), "raw") == "5 0 7"
    accept("ann", ["MASK 0 1", "COMMIT two \t words"])
    expect send("ann", "HISTORY").contains(" note=two words\n")

    for line in ["", "draft", "AUTH ann-0123456789abcdef"] {
      expect refusal("ann", line) == "unknown"
    }

    expect send("ann", "DRAFT") == "OK channel=deck revision=1 draft=0"
  })
}

// ## Damage tables

test "a damage table is shared, survives a power failure, and never changes" {
  with_server(() => {
    sign_in("ann")
    expect send("ann", "TABLE steel 4:10 8:100") == "OK"
    power_loss()
    start([])

    sign_in("bob")
    expect send("bob", "TABLE steel 4:10 8:100") == "OK"
    expect refusal("bob", "TABLE steel 4:10 8:101") == "exists"
    expect send("bob", "TABLE steel") == "OK 4:10 8:100"
    expect send("bob", "TABLES") == "table name=steel\nOK"
    expect refusal("bob", "TABLE iron") == "no_table"
  })
}

test "a malformed damage table is refused" {
  with_server(() => {
    sign_in("ann")
    for rows in ["4", "4:1 4:2", "8:1 4:2", "4:2 8:1"] {
      expect refusal("ann", "TABLE steel {rows}") == "bad_table"
    }

    for rows in ["0:1", "4:-1", "4:1.5", "4:9223372036854775808"] {
      expect refusal("ann", "TABLE steel {rows}") == "bad_number"
    }

    expect refusal("ann", "TABLE a=b 4:1") == "bad_name"
  })
}

test "a table has up to 4,096 rows and a name of up to 64 bytes, in which case matters" {
  with_server(() => {
    sign_in("ann")
    accept("ann", ["TABLE steel 5:1 100:1000"])
    rows = List.filled_by(4_097, i => "{i + 1}:{i + 1}")
    expect refusal("ann", "TABLE weld {rows.join(" ")}") == "bad_table"
    expect send("ann", "TABLE weld {rows[..4_096].join(" ")}") == "OK"

    longest = "a".repeat(64)
    expect send("ann", "TABLE {longest} 1:0") == "OK"
    expect refusal("ann", "TABLE {longest}a 1:0") == "bad_name"
    expect send("ann", "TABLE Steel 1:1") == "OK"
    expect column(send("ann", "TABLES"), "name") == "Steel {longest} steel weld"
  })
}

test "when two engineers give one name to different tables at once, only one succeeds" {
  with_server(() => {
    for engineer in ["ann", "bob"] { sign_in(engineer) }
    replies = simulate(only: [], () => {
      tasks.map_index(2, i => refusal(["ann", "bob"][i], "TABLE steel 1:{i}"))
    })

    expect replies.sorted() == ["OK", "exists"]
  })
}

// ## Loads

test "readings can be loaded in any order, across blocks, and again" {
  with_server(() => {
    sign_in("ann")
    expect send("ann", "LOAD deck 8191 5 -6 7") == "OK added=3"
    expect send("ann", "LOAD deck 8188 1") == "OK added=1"
    expect send("ann", "LOAD deck 8190 4 5 -6") == "OK added=1"
    expect send("ann", "LOAD deck2 8189 9") == "OK added=1"
    expect send("ann", "CHANNELS") == """
      channel name=deck from=8188 to=8194 readings=5 latest=0 summaries=current
      channel name=deck2 from=8189 to=8190 readings=1 latest=0 summaries=current
      OK
      """

    expect refusal("ann", "READ 0 9") == "not_open"
    expect refusal("ann", "OPEN pier") == "no_channel"
    accept("ann", ["OPEN deck"])
    expect column(send("ann", "READ 0 8193"), "tick") == "8188 8190 8191 8192"
    expect column(send("ann", "READ 8191 9000"), "raw") == "5 -6 7"
  })
}

test "a load that contradicts a reading stores nothing, even in an earlier block" {
  with_server(() => {
    sign_in("ann")
    accept("ann", ["LOAD deck 8192 5", "OPEN deck"])
    expect refusal("ann", "LOAD deck 8191 4 6") == "differs"
    expect column(send("ann", "READ 0 9000"), "raw") == "5"
  })
}

test "a load that's cut off partway through a number stores nothing" {
  with_server(() => {
    for engineer in ["ann", "bob"] { sign_in(engineer) }
    _ = write_bytes("ann", "LOAD deck 0 100 10", 1s)
    close("ann")
    wait(1s)
    expect send("bob", "CHANNELS") == "OK"
  })
}

test "ticks and readings are checked at the ends of their ranges" {
  with_server(() => {
    sign_in("ann")
    accept("ann", ["LOAD deck 999999999999999998 2147483647 -2147483648", "OPEN deck"])
    for rest in ["999999999999999999 1 2", "-1 1", "0 2147483648", "0 1 x"] {
      expect refusal("ann", "LOAD deck {rest}") == "bad_number"
    }

    expect refusal("ann", "LOAD deck 0") == "args"
    expect refusal("ann", "READ 5 5") == "bad_period"
    expect refusal("ann", "READ 0 100001") == "too_wide"
    expect column(send("ann", "READ 999999999999999000 1000000000000000000"), "raw")
      == "2147483647 -2147483648"
  })
}

test "when two engineers load different readings for one tick at once, only one succeeds" {
  with_server(() => {
    for engineer in ["ann", "bob"] { sign_in(engineer) }
    replies = simulate(only: [], () => {
      tasks.map_index(2, i => refusal(["ann", "bob"][i], "LOAD deck 0 {i}"))
    })

    expect replies.sorted() == ["OK added=1", "differs"]
  })
}

// This runs many times, with a crash, a power loss or a bad disk at each write in turn.
test "whatever fails, a load is saved whole or not at all, and a confirmed one is kept" {
  set_time_limit(120s)
  with_server(() => {
    sign_in("ann")
    reply = simulate(() => send("ann", "LOAD deck 8191 1 2"))

    sign_in("bob")
    if refusal("bob", "OPEN deck") == "no_channel" {
      expect not reply.starts_with("OK")
    } else {
      expect column(send("bob", "READ 0 9000"), "raw") == "1 2"
      expect not reply.starts_with("ERR down")
    }
  })
}

// ## Counts

test "the standard's example is counted, and its events are ranked by damage" {
  with_server(() => {
    sign_in("ann")
    accept("ann", ["TABLE steel 4:15 8:25", "LOAD deck 8188 -2 1 -3 5 -1 3 -4 4 -2", "OPEN deck"])
    expect send("ann", "COUNT 0 20000 steel 3") == """
      bin range=1 cycles=0.5 damage=0
      bin range=4 cycles=2 damage=30
      bin range=8 cycles=1.5 damage=37.5
      event range=4 cycles=1 damage=15 start=8192:-1 turn=8193:3
      event range=9 cycles=0.5 damage=12.5 start=8191:5 turn=8194:-4
      event range=8 cycles=0.5 damage=12.5 start=8190:-3 turn=8191:5
      OK channel=deck revision=0 draft=0 table=steel from=0 to=20000 readings=9 masked=0 repaired=0 cycles=4 damage=67.5 gaps=0
      """
    expect refusal("ann", "COUNT 0 20000 iron") == "no_table"
    expect refusal("ann", "COUNT 0 20000 steel 101") == "bad_number"
  })
}

test "a count lists ten events, unless it's asked for another number" {
  with_server(() => {
    open_record("deck", "0 0 5 0 10 0 15 0 20 0 25 0 30 0 35 0 40 0 45 0 50 0 55 0 60 0")
    usual = send("ann", "COUNT 0 25 steel")
    expect usual.lines()[1] == "event range=55 cycles=1 damage=1 start=21:55 turn=22:0"

    // The first range is that of the one bin.
    expect column(usual, "range") == "5 55 50 45 40 35 30 25 20 15 10"
    expect usual.ends_with(" cycles=12 damage=12 gaps=0")

    var lines = usual.lines()
    lines.insert(11, "event range=5 cycles=1 damage=1 start=1:5 turn=2:0")
    lines.insert(12, "event range=60 cycles=0.5 damage=0.5 start=0:0 turn=23:60")
    lines.insert(13, "event range=60 cycles=0.5 damage=0.5 start=23:60 turn=24:0")
    expect send("ann", "COUNT 0 25 steel 100") == lines.join("\n")
  })
}

test "a flat valley turns at its first tick, and a flat peak at its last" {
  with_server(() => {
    open_record("flat", "0 50 0 0 0 200 200 200 190")
    expect send("ann", "COUNT 0 8 steel") == """
      bin range=5 cycles=1 damage=1
      bin range=100 cycles=0.5 damage=500
      event range=200 cycles=0.5 damage=500 start=1:0 turn=6:200
      event range=50 cycles=0.5 damage=0.5 start=0:50 turn=1:0
      event range=10 cycles=0.5 damage=0.5 start=6:200 turn=7:190
      OK channel=flat revision=0 draft=0 table=steel from=0 to=8 readings=8 masked=0 repaired=0 cycles=1.5 damage=501 gaps=0
      """
  })
}

test "the largest range and damage don't overflow" {
  with_server(() => {
    sign_in("ann")
    accept("ann", ["TABLE steel 4294967295:9223372036854775807"])
    accept("ann", ["LOAD deck 0{" 2147483647 -2147483648".repeat(4)}", "OPEN deck"])
    expect send("ann", "COUNT 0 8 steel")
      .ends_with(" cycles=3.5 damage=32281802128991715324.5 gaps=0")
  })
}

// ## Drafts

test "a draft changes only its own session's results, which spell it out" {
  with_server(() => {
    open_spiky_record()
    expect send("ann", "MASK 3 4") == "OK channel=deck revision=0 draft=1"
    expect send("ann", "COUNT 0 8192 steel 0") == """
      draft kind=mask from=3 to=4
      bin range=5 cycles=2 damage=2
      OK channel=deck revision=0 draft=1 table=steel from=0 to=8192 readings=7 masked=1 repaired=0 cycles=2 damage=2 gaps=1
      """
    expect damage_seen_by("bob") == "1002"

    // Not even the same engineer's other connection sees it.
    open_as("laptop", "ann", "deck")
    expect damage_seen_by("laptop") == "1002"
  })
}

test "a drift is subtracted along a line, and never twice" {
  with_server(() => {
    open_spiky_record()
    accept("ann", ["DRIFT 1 6 2 -4", "MASK 3 4", "DRIFT 6 7 5 9"])
    expect refusal("ann", "DRIFT 0 2 1 1") == "overlap"
    reply = send("ann", "READ 0 9")
    expect column(reply, "raw") == "0 10 0 900 0 10 0"
    expect column(reply, "corrected") == "0 8 -1 masked 2 14 -5"
    expect reply.starts_with("draft kind=drift from=1 to=6 first=2 last=-4\n")
  })
}

test "the longest and steepest drift doesn't overflow" {
  with_server(() => {
    sign_in("ann")
    accept("ann", ["LOAD deck 999999999999999998 -2147483648 2147483647", "OPEN deck"])
    accept("ann", ["DRIFT 0 1000000000000000000 -2147483648 2147483647"])
    expect column(send("ann", "READ 999999999999999998 1000000000000000000"), "corrected")
      == "-4294967295 0"
  })
}

test "a draft can be undone or discarded, but isn't lost by opening a channel" {
  with_server(() => {
    open_spiky_record()
    accept("ann", ["MASK 3 4", "MASK 0 2", "UNDO"])
    expect refusal("ann", "OPEN deck") == "unsaved"
    expect send("ann", "DRAFT") == "draft kind=mask from=3 to=4\nOK channel=deck revision=0 draft=1"
    accept("ann", ["DISCARD"])
    expect refusal("ann", "UNDO") == "no_draft"
    expect damage_seen_by("ann") == "1002"
  })
}

test "a draft outlasts a working day's silence, but no longer" {
  with_server(() => {
    open_spiky_record()
    accept("ann", ["MASK 3 4"])
    wait(7h + 50m)
    expect column(send("ann", "DRAFT"), "draft") == "1"
    wait(8h + 10m)
    expect write_bytes("ann", "", 1s).is_closed()
  })
}

test "a load that's too long doesn't cost the draft" {
  with_server(() => {
    open_spiky_record()
    accept("ann", ["MASK 3 4"])
    expect refusal("ann", "LOAD deck 7{" 1000".repeat(250_000)}") == "too_long"
    expect send("ann", "DRAFT") == "draft kind=mask from=3 to=4\nOK channel=deck revision=0 draft=1"
  })
}

// ## Revisions

test "a commit publishes a revision, and the raw readings and older results remain" {
  with_server(() => {
    open_spiky_record()
    raw_result = send("bob", "COUNT 0 8192 steel")
    accept("ann", ["MASK 3 4", "DRIFT 5 6 6 6"])
    expect send("ann", "COMMIT lightning strike") == "OK channel=deck revision=1 draft=0"
    expect refusal("ann", "COMMIT again") == "no_draft"

    // Bob's session stays on the revision that he opened.
    expect send("bob", "COUNT 0 8192 steel") == raw_result

    power_loss()
    start([])
    open_as("later", "bob", "deck")
    expect send("later", "COUNT 0 8192 steel 0").ends_with(
      "OK channel=deck revision=1 draft=0 table=steel from=0 to=8192 readings=7 masked=1 repaired=0 cycles=2 damage=1 gaps=1"
    )
    expect column(send("later", "READ 0 9"), "raw") == "0 10 0 900 0 10 0"

    history = send("later", "HISTORY")
    expect history == """
      commit revision=1 author=ann time={column(history, "time")} note=lightning strike
      correction number=1 kind=mask from=3 to=4
      correction number=2 kind=drift from=5 to=6 first=6 last=6
      OK channel=deck latest=1
      """

    expect refusal("later", "OPEN deck 2") == "no_revision"
    accept("later", ["OPEN deck 0"])
    expect send("later", "COUNT 0 8192 steel") == raw_result
  })
}

test "corrections apply to readings that are loaded later, and only in their own channel" {
  with_server(() => {
    open_spiky_record()
    accept("ann", ["MASK 7 8", "COMMIT", "LOAD deck 7 500", "LOAD deck2 7 500 0"])
    expect damage_seen_by("ann") == "1002"
    expect damage_seen_by("bob") == "1502"
    expect send("ann", "OPEN deck2") == "OK channel=deck2 revision=0 draft=0"
    expect damage_seen_by("ann") == "500"
  })
}

test "a published correction can be retracted once, and then replaced" {
  with_server(() => {
    open_spiky_record()
    accept("ann", ["MASK 3 4", "DRIFT 0 2 5 5"])
    expect refusal("ann", "RETRACT 1") == "not_in_force"
    accept("ann", ["COMMIT", "RETRACT 1", "RETRACT 2", "DRIFT 1 2 1 1"])
    expect refusal("ann", "RETRACT 1") == "not_in_force"

    accept("bob", ["REBASE", "RETRACT 1"])
    accept("ann", ["COMMIT"])
    expect refusal("bob", "REBASE") == "not_in_force"
    expect refusal("ann", "RETRACT 3") == "not_in_force"
    expect column(send("ann", "READ 0 4"), "corrected") == "0 9 0 900"

    accept("ann", ["OPEN deck 1"])
    expect column(send("ann", "READ 0 4"), "corrected") == "-5 5 0 masked"
  })
}

test "when two engineers commit at once, one has to rebase, and nothing is lost" {
  with_server(() => {
    open_spiky_record()
    accept("ann", ["MASK 3 4"])
    accept("bob", ["MASK 0 1"])
    engineers = ["ann", "bob"]
    replies =
      simulate(only: [], () => tasks.map(engineers, engineer => refusal(engineer, "COMMIT")))
    expect replies.sorted() == ["OK channel=deck revision=1 draft=0", "behind"]

    loser = if replies[0] == "behind" { "ann" } else { "bob" }
    expect send(loser, "REBASE") == "OK channel=deck revision=1 draft=1"
    expect send(loser, "COMMIT") == "OK channel=deck revision=2 draft=0"
    expect column(send(loser, "READ 0 5"), "corrected") == "masked 10 0 masked 0"
  })
}

test "two engineers can't both publish a correction for the same drift" {
  with_server(() => {
    open_spiky_record()
    accept("bob", ["DRIFT 2 7 0 4"])
    accept("ann", ["DRIFT 0 3 0 2", "COMMIT"])
    expect refusal("bob", "COMMIT") == "behind"
    expect refusal("bob", "REBASE") == "overlap"
    expect send("bob", "DRAFT").ends_with("revision=0 draft=1")
  })
}

test "after a clash, a draft can be listed, discarded, rebased and sent again without it" {
  with_server(() => {
    open_spiky_record()
    accept("ann", ["DRIFT 0 4 0 3", "MASK 5 6"])
    accept("bob", ["DRIFT 2 7 0 4", "COMMIT"])
    expect refusal("ann", "REBASE") == "overlap"
    expect send("ann", "DRAFT") == """
      draft kind=drift from=0 to=4 first=0 last=3
      draft kind=mask from=5 to=6
      OK channel=deck revision=0 draft=2
      """

    accept("ann", ["DISCARD", "REBASE", "MASK 5 6"])
    expect send("ann", "COMMIT channel=deck") == "OK channel=deck revision=2 draft=0"
    expect column(send("ann", "READ 0 7"), "corrected") == "0 10 0 899 -2 masked -4"
  })
}

test "a commit that names its channel publishes nothing after a mistyped OPEN" {
  with_server(() => {
    open_spiky_record()
    accept("ann", ["LOAD pier 0 0 10 0 900 0 10 0"])
    expect refusal("ann", "OPEN peir") == "no_channel"
    accept("ann", ["MASK 3 4"])
    expect refusal("ann", "COMMIT channel=pier lightning") == "wrong_channel"
    expect refusal("ann", "COMMIT channel=peir") == "wrong_channel"
    expect send("ann", "DRAFT") == "draft kind=mask from=3 to=4\nOK channel=deck revision=0 draft=1"
    expect column(send("ann", "CHANNELS"), "latest") == "0 0"

    accept("ann", ["DISCARD", "OPEN pier", "MASK 3 4"])
    expect send("ann", "COMMIT channel=pier lightning") == "OK channel=pier revision=1 draft=0"
    expect send("ann", "HISTORY").contains(" note=lightning\n")
  })
}

test "only a commit's first word names its channel, which is checked before its draft" {
  with_server(() => {
    open_record("pier", "0 0 10 0 900 0 10 0")
    sign_in("bob")
    expect refusal("bob", "COMMIT channel=pier") == "not_open"
    accept("bob", ["OPEN pier"])
    expect refusal("bob", "COMMIT channel=pier") == "no_draft"
    expect refusal("bob", "COMMIT channel=deck") == "wrong_channel"

    accept("ann", ["MASK 3 4", "COMMIT channel=pier {"x".repeat(200)}"])
    accept("bob", ["MASK 0 1"])
    expect refusal("bob", "COMMIT channel=pier") == "behind"
    expect refusal("bob", "COMMIT channel=deck") == "wrong_channel"

    accept("bob", ["REBASE"])
    for name in ["", " pier", "pier,", "channel=pier", "x".repeat(65)] {
      expect refusal("bob", "COMMIT channel={name}") == "bad_name"
    }

    expect send("bob", "COMMIT as on channel=deck") == "OK channel=pier revision=2 draft=0"
    expect send("bob", "HISTORY").contains(" note=as on channel=deck\n")
  })
}

test "a commit's name is checked before its note, and both before whether a channel is open" {
  with_server(() => {
    sign_in("ann")
    long_note = "x".repeat(201)
    expect refusal("ann", "COMMIT channel= {long_note}") == "bad_name"
    expect refusal("ann", "COMMIT channel=deck {long_note}") == "bad_note"
    expect refusal("ann", "COMMIT channel=deck x") == "not_open"
  })
}

test "a note can't be long, or control a reader's terminal" {
  with_server(() => {
    open_spiky_record()
    accept("ann", ["MASK 3 4"])
    expect refusal("ann", "COMMIT {"x".repeat(201)}") == "bad_note"
    expect refusal("ann", "COMMIT \u{1b}[2J") == "bad_note"
    accept("ann", ["COMMIT {"é".repeat(100)}"])
  })
}

test "whatever fails, a commit is published whole or not at all, and a confirmed one is kept" {
  set_time_limit(120s)
  with_server(() => {
    open_spiky_record()
    accept("ann", ["MASK 3 4", "DRIFT 5 6 6 6"])
    reply = simulate(() => send("ann", "COMMIT"))

    sign_in_as("later", "bob")
    if column(send("later", "OPEN deck"), "revision") == "1" {
      expect damage_seen_by("later") == "1"
      expect not reply.starts_with("ERR down")
    } else {
      expect damage_seen_by("later") == "1002"
      expect not reply.starts_with("OK")
    }
  })
}

// ## Despikes

test "a spike on a truck's rise is repaired in private, and the truck's cycle is kept" {
  with_server(() => {
    open_record("truck", "0 0 10 20 900 40 50 40 30 20 10 0")
    expect send("ann", "DESPIKE 0 11 100 1") == "OK channel=truck revision=0 draft=1"
    expect send("ann", "COUNT 0 11 steel 1") == """
      draft kind=despike from=0 to=11 threshold=100 reach=1
      bin range=5 cycles=1 damage=1
      event range=50 cycles=0.5 damage=0.5 start=0:0 turn=5:50
      OK channel=truck revision=0 draft=1 table=steel from=0 to=11 readings=11 masked=0 repaired=1 cycles=1 damage=1 gaps=0
      """
    expect send("ann", "REPAIRS 0 11") == """
      draft kind=despike from=0 to=11 threshold=100 reach=1
      repair tick=3 raw=900 corrected=40
      OK channel=truck revision=0 draft=1 from=0 to=11 repaired=1
      """
    expect send("ann", "READ 3 4").contains("\nreading tick=3 raw=900 corrected=40\n")

    open_as("bob", "bob", "truck")
    expect column(send("bob", "COUNT 0 11 steel"), "repaired") == "0"
    expect send("bob", "REPAIRS 0 11")
      == "OK channel=truck revision=0 draft=0 from=0 to=11 repaired=0"
  })
}

// Returns the ticks that are repaired with just this despike in the draft, and their new values.
fn repairs_under(despike: Str) -> (Text, Text) {
  accept("ann", ["DISCARD", "DESPIKE {despike}"])
  reply = send("ann", "REPAIRS 0 14")
  (column(reply, "tick"), column(reply, "corrected"))
}

test "a despike goes by its reach, its threshold and its period" {
  with_server(() => {
    open_record("burst", "0 0 0 0 900 900 0 0 0 100 0 0 -101 0 0")
    expect repairs_under("0 14 100 1") == ("11", "0")
    expect repairs_under("0 14 100 2") == ("3 4 11", "0 0 0")
    expect repairs_under("4 11 100 2") == ("4", "0")
  })
}

test "repairs don't feed each other" {
  with_server(() => {
    open_record("comb", "0 0 0 900 0 900 0 0")
    expect repairs_under("0 7 100 1") == ("2 3 4", "0 900 0")
    expect repairs_under("0 7 100 2") == ("2 4", "0 0")
  })
}

test "drifts and masks come before a despike, even if they're added after it" {
  with_server(() => {
    open_record("step", "0 0 0 900 510 500 500")
    accept("ann", ["DESPIKE 0 6 100 1"])
    expect repair_lines("REPAIRS 0 6") == ["repair tick=2 raw=900 corrected=510"]
    accept("ann", ["DRIFT 3 6 500 500"])
    expect repair_lines("REPAIRS 0 6") == ["repair tick=2 raw=900 corrected=10"]
    accept("ann", ["MASK 3 4"])
    expect send("ann", "COUNT 0 6 steel 0")
      .ends_with(" readings=6 masked=1 repaired=0 cycles=0.5 damage=500 gaps=1")
  })
}

test "the first thousand repairs are listed and all are counted, with summaries or without" {
  with_server(() => {
    open_record("many", "0{" 0 900 0".repeat(1_500)}")
    accept("ann", ["DESPIKE 0 4500 100 1"])
    everything = "REPAIRS 0 1000000000000000000"
    listed = List.filled_by(1_000, i => "repair tick={3 * i + 1} raw=900 corrected=0")
    expect repair_lines(everything) == listed
    expect send("ann", everything).ends_with(" repaired=1500")

    accept("ann", ["LOAD many 8192 0 900 0 0 900 0", "DESPIKE 4500 9000 100 1", "COMMIT"])
    wait_for_summaries("ann")
    expect repair_lines(everything) == listed
    expect send("ann", everything).ends_with(" repaired=1502")
  })
}

test "a later load completes a window, and a published despike can be replaced" {
  with_server(() => {
    open_record("edge", "8189 0 10 900")
    accept("ann", ["DESPIKE 0 1000000 100 1", "COMMIT"])
    wait_for_summaries("ann")
    count = "COUNT 0 16384 steel 0"
    expect send("ann", count)
      .ends_with(" readings=3 masked=0 repaired=0 cycles=0.5 damage=500 gaps=0")
    accept("ann", ["LOAD edge 8192 20 0"])
    repaired = send("ann", count)
    expect repaired.ends_with(" readings=5 masked=0 repaired=1 cycles=1 damage=1 gaps=0")

    power_loss()
    start([])
    open_as("bob", "bob", "edge")
    expect send("bob", count) == repaired
    expect send("bob", "HISTORY")
      .contains("\ncorrection number=1 kind=despike from=0 to=1000000 threshold=100 reach=1\n")

    expect refusal("bob", "DESPIKE 999999 2000000 50 2") == "overlap"
    accept("bob", ["RETRACT 1", "DESPIKE 0 1000000 1000 1", "COMMIT"])
    expect send("bob", count)
      .ends_with(" readings=5 masked=0 repaired=0 cycles=1 damage=1000 gaps=0")
    accept("bob", ["OPEN edge 1"])
    expect send("bob", count) == repaired
  })
}

test "loads on both sides of a block's edge may race with the commit of a despike" {
  with_server(() => {
    open_record("edge", "8191 900")
    accept("ann", ["DESPIKE 0 1000000 100 2"])
    for connection in ["early", "late"] { sign_in_as(connection, "bob") }
    _ = simulate(
      only: [],
      () => tasks.all(
        () => accept("ann", ["COMMIT"]),
        () => accept("early", ["LOAD edge 8189 0 10"]),
        () => accept("late", ["LOAD edge 8192 20 0"]),
      ),
    )

    wait_for_summaries("ann")
    expect send("ann", "COUNT 0 16384 steel 0").ends_with(" repaired=1 cycles=1 damage=1 gaps=0")
  })
}

test "a despike works at the ends of the ranges of ticks and readings" {
  with_server(() => {
    open_record("deck", "999999999999999997 -2147483648 2147483647 -2147483648")
    accept("ann", ["LOAD deck 0 2147483647 -2147483648 2147483647"])
    accept("ann", ["DESPIKE 0 1000000000000000000 2147483647 1", "COMMIT"])
    wait_for_summaries("ann")
    expect column(send("ann", "READ 0 9"), "corrected") == "2147483647 2147483647 2147483647"
    expect send("ann", "COUNT 0 1000000000000000000 steel")
      .ends_with(" repaired=2 cycles=0 damage=0 gaps=1")
  })
}

test "a mistaken despike leaves the draft as it was" {
  with_server(() => {
    sign_in("bob")
    expect refusal("bob", "DESPIKE 0 9 100 1") == "not_open"
    expect refusal("bob", "REPAIRS 0 9") == "not_open"

    open_record("deck", "0 0")
    for numbers in ["0 1", "2147483648 1", "100 0", "100 51", "1.5 1"] {
      expect refusal("ann", "DESPIKE 0 9 {numbers}") == "bad_number"
    }

    expect refusal("ann", "DESPIKE 9 9 100 1") == "bad_period"
    expect refusal("ann", "DESPIKE 0 9 100") == "args"
    expect refusal("ann", "REPAIRS 0") == "args"
    expect send("ann", "DRAFT") == "OK channel=deck revision=0 draft=0"
  })
}

// ## Gaps and dropouts

test "a dropout is a gap, until its sample is recovered" {
  with_server(() => {
    sign_in("ann")
    expect send("ann", "LOAD deck 0 0 10 0 NAN 900 890 900") == "OK added=6"
    accept("ann", ["TABLE steel 5:1 100:1000", "OPEN deck"])
    expect send("ann", "READ 2 5") == """
      reading tick=2 raw=0 corrected=0
      reading tick=4 raw=900 corrected=900
      OK channel=deck revision=0 draft=0 from=2 to=5
      """
    expect send("ann", "COUNT 0 7 steel 0") == """
      bin range=5 cycles=2 damage=2
      OK channel=deck revision=0 draft=0 table=steel from=0 to=7 readings=6 masked=0 repaired=0 cycles=2 damage=2 gaps=1
      """

    expect send("ann", "LOAD deck 3 450") == "OK added=1"
    expect send("ann", "COUNT 0 7 steel 0")
      .ends_with(" readings=7 masked=0 repaired=0 cycles=2.5 damage=502 gaps=0")
  })
}

test "a count says how many gaps lie between the readings of its period" {
  with_server(() => {
    open_record("deck", "0 0 40 NAN 120 80 40 0")
    expect send("ann", "COUNT 0 7 steel 0") == """
      bin range=5 cycles=0.5 damage=0.5
      bin range=100 cycles=0.5 damage=500
      OK channel=deck revision=0 draft=0 table=steel from=0 to=7 readings=6 masked=0 repaired=0 cycles=1 damage=500.5 gaps=1
      """
    expect send("ann", "COUNT 0 1000000 steel 0").ends_with(" gaps=1")
    for period in ["2 7", "0 3", "2 3"] {
      expect send("ann", "COUNT {period} steel 0").ends_with(" gaps=0")
    }
  })
}

test "a mask is a gap, and one that touches a dropout makes one gap with it" {
  with_server(() => {
    open_record("deck", "0 0 40 NAN 120 80 40 0")
    count = "COUNT 0 7 steel 0"
    accept("ann", ["MASK 3 4"])
    expect send("ann", count).ends_with(" readings=6 masked=1 repaired=0 cycles=1 damage=1 gaps=1")
    accept("ann", ["MASK 5 6"])
    expect send("ann", count)
      .ends_with(" readings=6 masked=2 repaired=0 cycles=0.5 damage=0.5 gaps=2")
    accept("ann", ["DISCARD", "LOAD deck 2 80"])
    expect send("ann", count)
      .ends_with(" readings=7 masked=0 repaired=0 cycles=1 damage=1000 gaps=0")
  })
}

test "nothing is paired across a block that has no readings, or outside the period" {
  with_server(() => {
    sign_in("ann")
    accept("ann", ["TABLE steel 1:1", "LOAD deck 8191 0", "LOAD deck 16384 900 0", "OPEN deck"])
    expect send("ann", "COUNT 0 16385 steel").ends_with(" cycles=0 damage=0 gaps=1")
    expect send("ann", "COUNT 0 30000 steel").ends_with(" cycles=0.5 damage=0.5 gaps=1")
    expect send("ann", "COUNT 50000 1000000000000000000 steel")
      .ends_with(" cycles=0 damage=0 gaps=0")
  })
}

test "an outage of whole blocks is one gap, however it's loaded, and after a restart too" {
  with_server(() => {
    sign_in("ann")
    accept("ann", ["TABLE steel 5:1 100:1000"])
    (resumes, end) = each((16_384, 20_000), (32_768, 50_000))
    is_spelled_out = each(true, false)
    if is_spelled_out {
      outage = " NAN".repeat(resumes - 8_192)
      expect send("ann", "LOAD long 8190 0 10{outage} 900 890") == "OK added=4"
    } else {
      accept("ann", ["LOAD long 8190 0 10", "LOAD long {resumes} 900 890"])
    }

    if each(false, true) {
      power_loss()
      start([])
    }

    open_as("bob", "bob", "long")
    expect send("bob", "COUNT 0 {end} steel 0")
      .ends_with(" readings=4 masked=0 repaired=0 cycles=1 damage=1 gaps=1")
    expect send("bob", "READ {resumes - 1} {resumes + 1}") == """
      reading tick={resumes} raw=900 corrected=900
      OK channel=long revision=0 draft=0 from={resumes - 1} to={resumes + 1}
      """
  })
}

test "a spike beside a dropout is repaired only once the sample is recovered" {
  with_server(() => {
    open_record("truck", "0 0 10 900 NAN 20 0")
    accept("ann", ["DESPIKE 0 6 100 1"])
    expect send("ann", "REPAIRS 0 6").ends_with(" repaired=0")
    accept("ann", ["LOAD truck 3 30"])
    expect repair_lines("REPAIRS 0 6") == ["repair tick=2 raw=900 corrected=30"]
    expect send("ann", "REPAIRS 0 6").ends_with(" repaired=1")
  })
}

test "NANs at a load's ends, or with no number, add nothing to the list of channels" {
  with_server(() => {
    sign_in("ann")
    expect send("ann", "LOAD pier 100 nan NaN 7 8 NAN") == "OK added=2"
    expect send("ann", "LOAD pier 100 nan NaN 7 8 NAN") == "OK added=0"
    channels = "channel name=pier from=102 to=104 readings=2 latest=0 summaries=current\nOK"
    expect send("ann", "CHANNELS") == channels

    expect send("ann", "LOAD dead 0 NAN NAN") == "OK added=0"
    expect refusal("ann", "OPEN dead") == "no_channel"
    expect send("ann", "LOAD pier 500 NAN") == "OK added=0"
    expect send("ann", "CHANNELS") == channels
  })
}

test "only a reading may be NAN, and a mistake changes nothing" {
  with_server(() => {
    open_record("pier", "100 nan NaN 7 8 NAN")
    channels = send("ann", "CHANNELS")
    for rest in ["200 1 NAN INF", "200 -NAN", "200 Nan", "NAN 1", "999999999999999999 1 NAN"] {
      expect refusal("ann", "LOAD pier {rest}") == "bad_number"
    }

    for request in ["DRIFT 0 6 NAN 0", "DRIFT 0 6 0 nan", "DESPIKE 0 6 NAN 1", "TABLE t 1:NAN"] {
      expect refusal("ann", request) == "bad_number"
    }

    expect send("ann", "LOAD pier 999999999999999999 NAN") == "OK added=0"
    expect refusal("ann", "LOAD pier 999999999999999999 NAN NAN") == "bad_number"
    expect refusal("ann", "LOAD a=b 0 NAN") == "bad_name"
    expect refusal("ann", "LOAD pier 100 5 NAN 9") == "differs"
    expect column(send("ann", "READ 0 300"), "tick") == "102 103"
    expect send("ann", "CHANNELS") == channels
    expect send("ann", "DRAFT") == "OK channel=pier revision=0 draft=0"
  })
}

test "a recovered sample is kept, whether the logger's column races with it or comes again" {
  with_server(() => {
    for engineer in ["ann", "bob"] { sign_in(engineer) }
    replies = simulate(only: [], () => {
      tasks.all(() => send("ann", "LOAD deck 0 7 NAN 9"), () => send("bob", "LOAD deck 1 8"))
    })

    expect replies == ("OK added=2", "OK added=1")
    expect send("ann", "LOAD deck 0 7 NAN 9") == "OK added=0"
    expect send("ann", "LOAD deck 0 NAN NAN NAN 10") == "OK added=1"
    accept("ann", ["OPEN deck"])
    expect column(send("ann", "READ 0 9"), "raw") == "7 8 9 10"
  })
}

// ## Upkeep of the store

test "results are exact while summaries can't be refreshed, and the refresh resumes after a crash" {
  with_server(() => {
    open_spiky_record()
    accept("ann", ["MASK 3 4"])

    // The disk fills after the commit is written, and before the refresh is.
    set_disk_fault(:slow(1s))
    (reply, _) = tasks.all(
      () => send("ann", "COMMIT"),
      () => {
        wait(500ms)
        set_disk_fault(:full)
      },
    )
    expect reply == "OK channel=deck revision=1 draft=0"
    expect column(send("ann", "CHANNELS"), "summaries") == "refreshing"
    expect damage_seen_by("ann") == "2"

    power_loss()
    set_disk_fault(:ok)
    start([])
    open_as("later", "bob", "deck")
    wait_for_summaries("later")
    expect damage_seen_by("later") == "2"
  })
}

// A rewrite would end the snapshots of long counts, and costs more as the history grows.
test "the store isn't rewritten just because time has passed" {
  with_server(() => {
    sign_in("ann")
    accept("ann", ["LOAD untouched 0 1"])
    wait(1h)
    accept("ann", ["LOAD deck 0 1"])
    writes = count_writes_containing("untouched")
    wait(48h)
    expect count_writes_containing("untouched") == writes
  })
}

// ## Generated requests

// Returns a tick near the end of the first block, or sometimes near the start of the fourth.
fn random_tick(edit rng: random.Rng) -> Int {
  (if rng.below(6) == 0 { 24_576 } else { 8_186 }) + rng.below(12)
}

// Some periods take in whole blocks, so that saved summaries are used.
fn random_period(edit rng: random.Rng) -> Text {
  from = random_tick(edit rng)
  match rng.below(5) {
    0 => "0 32768"
    1 => "{from} 32768"
    else => "{from} {from + 1 + rng.below(6)}"
  }
}

// Returns up to four numbers, which half the time have NANs among them or in their place.
fn random_readings(edit rng: random.Rng) -> Text {
  has_dropouts = rng.below(2) == 0
  words = List.filled_by(1 + rng.below(4), _ => {
    if has_dropouts and rng.below(2) == 0 { "NAN" } else { "{rng.below(9)}" }
  })

  words.join(" ")
}

fn random_request(edit rng: random.Rng) -> Text {
  channel = if rng.below(4) == 0 { "deck2" } else { "deck" }
  match rng.below(28) {
    0 => "TABLE {["steel", "iron"][rng.below(2)]} 2:1 {3 + rng.below(2)}:7"
    1..=3 => "LOAD {channel} {random_tick(edit rng)} {random_readings(edit rng)}"
    4 | 5 => "OPEN {channel}"
    6 => "OPEN {channel} {rng.below(3)}"
    7..=9 => "MASK {random_period(edit rng)}"
    10..=12 => "DRIFT {random_period(edit rng)} {rng.below(9) - 4} {rng.below(9) - 4}"
    13 | 14 => "RETRACT {1 + rng.below(4)}"
    15 => ["UNDO", "DISCARD"][rng.below(2)]
    16 | 17 => "REBASE"
    18 => "COMMIT"
    19 => "COMMIT channel={channel}"
    20 => ["COMMIT channel={channel} spikes", "COMMIT like channel={channel}"][rng.below(2)]
    21 => ["CHANNELS", "HISTORY", "DRAFT"][rng.below(3)]
    22 => "READ {random_period(edit rng)}"
    23..=25 => "DESPIKE {random_period(edit rng)} {1 + rng.below(3)} {1 + rng.below(2)}"
    26 => "REPAIRS {random_period(edit rng)}"
    else => "COUNT {random_period(edit rng)} {["steel", "iron"][rng.below(2)]} 0"
  }
}

// Returns a line that no command accepts, since its last word isn't text. It may be padded to about
// the longest that's allowed, or far beyond it.
fn bad_line(junk: [u8], edit rng: random.Rng) -> List<u8> {
  line = concat([random_request(edit rng), " ", junk.filter(byte => byte != '\n')])
  size = [0, (1 << 20) - 1 + rng.below(3), 3 << 20][rng.below(3)]
  concat([line, " ".repeat(max(size - line.size - 1, 1)), [u8(0xff)]])
}

test "whatever is wrong with a line, it gets one refusal, and the session goes on as it was" (
  junk: List<u8>,
  seed: u64,
) {
  set_time_limit(120s)
  with_server(() => {
    var rng = random.new(seed)
    open_spiky_record()
    accept("ann", ["MASK 3 4"])
    before = send("ann", "DRAFT")

    line = bad_line(junk, edit rng)
    reply = write_bytes("ann", concat([line, "\nDRAFT\n"]), 10s).bytes().utf8_lossy()
    (first, rest) = reply.trim_end().cut('\n')
    expect first.starts_with(if line.size > 1 << 20 { "ERR too_long " } else { "ERR unknown " })
    expect rest == some(before)
  })
}

// Each connection's name, and its engineer's. Ann has two.
const desks: List<(Text, Text)> = [("office", "ann"), ("laptop", "ann"), ("site", "bob")]

fn connect_all(edit model: Model) {
  for (connection, engineer) in desks {
    sign_in_as(connection, engineer)
    model.connect(connection, engineer)
  }
}

fn without_times(reply: Str) -> Text {
  reply.lines()
    .map(line => line.words().list().filter(word => not word.starts_with("time=")).join(" "))
    .join("\n")
}

fn check_reply(edit model: Model, connection: Str, request: Str) {
  reply = without_times(send(connection, request))
  expect (connection, request, reply) == (connection, request, model.reply(connection, request))
}

const looks: List<Text> = [
  "COUNT 0 32768 steel 0",
  "READ 0 32768",
  "REPAIRS 0 32768",
  "CHANNELS",
  "HISTORY",
  "DRAFT",
]

// Whole replies are compared, refusals included. So anything that depends on someone else's draft
// is caught, and so is a result that names other corrections than it used.
test "every reply is a plain model's, which keeps each draft private" (seed: u64) {
  set_time_limit(120s)
  with_server(() => {
    var rng = random.new(seed), model = Model()
    connect_all(edit model)
    check_reply(edit model, "office", "TABLE steel 2:1 4:7")
    check_reply(edit model, "office", "LOAD deck 8188 0 8 3 5 1 7 2")
    for (connection, _) in desks { check_reply(edit model, connection, "OPEN deck") }

    for _ in 0..60 {
      if rng.below(60) == 0 {
        power_loss()
        for (connection, _) in desks { close(connection) }
        start([])
        connect_all(edit model)
      }

      check_reply(edit model, desks[rng.below(desks.size)].0, random_request(edit rng))
      check_reply(edit model, desks[rng.below(desks.size)].0, looks[rng.below(looks.size)])
    }
  })
}
