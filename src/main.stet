// OWNER_TOKENS=RESTAURANT:TOKEN,… menus --listen HOST:PORT [--data DIR]
//
// Finds the dishes that can be ordered to fit a diner. README.md describes the protocol.
import cli
import net
import system
import tasks
import server/config
import server/listener
import server/saved_state
import ./held { HeldMenus, ReservedMemory }
import ./login
import ./privacy
import ./search
import ./state { database }
import ./talk
import ./turns

// No menu is searched, and nothing stored is read or saved, out of turn.
claim before search.Search.new(_, _) inside turns.in_turn { true }
claim before saved_state.Database.state(_) inside turns.in_turn { true }
claim before saved_state.Database.change(_, _, _) inside turns.in_turn { true }

// Nothing is saved until old menus have been told to give way to it.
claim before saved_state.Database.change(_, _, _) inside turns.in_turn {
  held.give_way() returned _
}

data Options is cli.Cli {
  listen: net.Address,  // where clients connect
  data: cli.File?,      // the folder that holds drafts and menus (data by default)
}

fn serve(address: net.Address, tokens: config.Tokens) {
  has_listened = listener.serve(
    address.host,
    address.port,
    talk.options,
    port => Console.line("listening on {address.line_with_port(port)}"),
    connection => talk.handle_connection(edit connection, tokens),
    talk.send_goodbye,
  )
  if not has_listened { tasks.quit(1) }
}

fn main() {
  system.private_file_modes()  // so that this machine's other users can't read the drafts
  options = cli.read<Options>("menus")
  tokens = login.read_tokens()
  data: Path = options.data?.path() else "data"
  with saved_state.Store = database.open_in(data),
      HeldMenus = held.Shelf(held.max_old_bytes()),
      ReservedMemory = held.Reservations() {
    database.upkeep().run(() => serve(options.listen, tokens))
  }
}
