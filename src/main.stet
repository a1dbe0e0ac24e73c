// A chat broker that restates dates and times for each reader. README.md has the protocol.

import cli
import io
import net
import tasks
import server/listener
import server/saved_state
import ./posting
import ./rooms { Broker }
import ./saved { database }
import ./talk
import ./turns { Turns }
import ./visits

// No other code can send a message, and so go round the claims on `say`.
claim never uses rooms.Rooms.post except [posting.say]
claim never uses saved.Saved.hold except [posting.say]

// Nor can any take a kept seat, read its messages or change its zone and hours, and so go round the
// claims on `resume`.
claim never uses rooms.Rooms.resume except [visits.resume]
claim never uses saved.Saved.backlog except [visits.resume]
claim never uses rooms.Rooms.relocate except [visits.resume]
claim never uses saved.Saved.relocate except [visits.save_relocation]
claim never uses visits.save_relocation except [visits.resume]
claim never uses saved.Saved.put_back except [visits.resume]

data Options is cli.Cli {
  listen: net.Address,  // where members connect
  zones: cli.File,      // the folder of time zone tables, in the TZif format
  data: cli.File,       // the folder for kept seats and their messages
}

fn main() {
  Options { listen: address, zones, data } = cli.read<Options>("times")
  folder = zones.path()
  if io.list_names(folder).is_empty() {
    fail cli.invalid("times", "the folder that --zones names is empty")
  }

  with Broker = rooms.new(),
      Turns = turns.new(),
      saved_state.Store = database.open_in(data.path()) {
    visits.restore_seats()
    has_listened = database.upkeep().run(
      () => listener.serve(
        address.host,
        address.port,
        talk.options,
        port => Console.line("listening on {address.line_with_port(port)}"),
        connection => talk.handle_connection(edit connection, folder),
        talk.send_goodbye,
        background: visits.watch_absences,
      )
    )
    if not has_listened { tasks.quit(1) }
  }
}
