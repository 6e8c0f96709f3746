// fatigue --listen HOST:PORT [--data DIR]
//
// A strain history server that counts load cycles. TOKENS holds each engineer's name and token.
// README.md describes the protocol.

import cli
import net
import system
import tasks
import server/config
import server/listener
import server/saved_state
import server/saved_state_disk
import ./refresh
import ./state { database }
import ./talk

data Options is cli.Cli {
  listen: net.Address,  // where clients connect
  data: cli.File?,      // the folder that holds the history (data by default)
}

// Nothing is ever deleted, so the store needn't rewrite itself three times a day to erase it.
const store_options: saved_state.Options = saved_state.Options { erase_within: forever }

fn serve(address: net.Address, tokens: config.Tokens) {
  has_listened = listener.serve(
    address.host,
    address.port,
    talk.options,
    port => Console.line("listening on {address.line_with_port(port)}"),
    connection => talk.handle_connection(edit connection, tokens),
    talk.send_goodbye,
    background: refresh.run,
  )
  if not has_listened { tasks.quit(1) }
}

fn main() {
  system.private_file_modes()  // so that this machine's other users can't read what it saves
  options = cli.read<Options>("fatigue")
  tokens = config.tokens_from_env("TOKENS")
  data: Path = options.data?.path() else "data"
  with saved_state.Store = saved_state_disk.open_in(database, data, store_options) {
    database.upkeep().run(() => serve(options.listen, tokens))
  }
}
