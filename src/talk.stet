// Handles one connection: it signs the engineer in, and then answers each line.
import error
import net
import tasks
import server/auth_throttle
import server/config
import server/listener
import server/rate
import server/saved_state
import server/store
import ./commands
import ./protocol
import ./rejection { Rejection }
import ./session { Session }
import ./snapshots

const max_sign_in_size = 1_024
const max_line_size = 1 << 20

pub const options: listener.Options = listener.Options {
  idle_timeout: 30s,  // This is raised once the client has signed in.
  read_timeout: 30s,
  request_read_timeout: 2m,
  shutdown_timeout: 4s,
  queues_new_callers: false,  // Long counts keep the core busy, and mustn't hold up signing in.
  memory_per_connection: 1 << 20,  // A full draft stays in memory between requests.
  limits: tasks.Limits { cpu: :per_slice(10s), memory: 512 << 20 },
}

pub fn handle_connection(edit connection: listener.Connection, tokens: config.Tokens)
    uses Clock, Log, Random, network.io, rate.Rates, saved_state.Store, snapshots.Readers,
      store.DiskReads, tasks {
  // The session stays here. A port that connections shared would have to be added to the list
  // above.
  claim never uses saved_state.Store except [commands.run]

  engineer = sign_in(edit connection, tokens) else return
  connection.idle_timeout = 8h
  var session = Session(engineer)
  loop {
    connection.mark_idle()  // A shutdown doesn't wait for a connection that is between requests.
    line = connection.read_line(max_line_size) catch :too_long {
      connection.skip_line()
      connection.send("{Rejection.too_long.reply()}\n")
      continue
    }

    connection.send(answer(edit session, line))
  }
}

// Runs a request in a task of its own, on a copy of the session. So if it runs out of memory or
// panics, the connection and its draft go on as they were.
fn answer(edit session: Session, line: [u8]) -> Text {
  (after, reply) = tasks.isolated(() => {
    var edited = copy session
    text = reply_to(edit edited, line)
    (edited, "{text}\n")
  }) catch stop {
    return "{describe_stop(stop)}\n"
  }

  session = after
  reply
}

fn reply_to(edit session: Session, line: [u8]) -> Text {
  commands.run(edit session, protocol.parse(line)) catch e {
    match e {
      Rejection(reason) => reason.reply()
      error.Error(failure) => describe_failure(failure)
      tasks.StopReport(stop) => describe_stop(stop)
    }
  }
}

// Answers the first line, and returns the engineer's name if it has a valid token.
fn sign_in(edit connection: listener.Connection, tokens: config.Tokens) -> Text? {
  connection.mark_idle()
  token = protocol.parse_sign_in(connection.read_line(max_sign_in_size)) else {
    connection.send("ERR auth begin with AUTH and your token\n")
    return none
  }

  match auth_throttle.verify_token_text(connection.socket, token, tokens) {
    :valid(engineer) => {
      connection.send("OK engineer={engineer}\n")
      return engineer
    }
    :invalid => connection.send("ERR auth that token isn't valid\n")
    :try_later => connection.send("{Rejection.busy.reply()}\n")
  }

  none
}

fn describe_failure(failure: error.Error) -> Text {
  Log.line("the store failed: {failure}")
  if failure.had_no_effect() { return "ERR down the store failed, and nothing was saved" }
  "ERR unsure the store failed, and a write may or may not have been saved"
}

// The runtime has already logged where it stopped.
fn describe_stop(stop: tasks.StopReport) -> Text {
  if stop.had_side_effect {
    return "ERR unsure the request was cut short, and a write may or may not have been saved"
  }

  if stop.reason is :panic { return "ERR down the request failed, and nothing was saved" }
  Rejection.busy.reply()
}

// The listener calls this whenever a connection ends, unless handle_connection returned normally.
pub fn send_goodbye(socket: net.Conn, reason: listener.EndReason) {
  match reason {
    :full => _ = Net.write(socket, "{Rejection.busy.reply()}\n")
    :too_long => _ = Net.write(socket, "{Rejection.too_long.reply()}\n")
    :draining | :idle | :stopped(_) | :closed | :aborted => {}
  }
}
