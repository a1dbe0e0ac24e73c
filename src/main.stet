// A chat broker that restates dates and times for each reader. README.md has the protocol.

import cli
import net
import tasks
import server/listener
import ./rooms { Broker }
import ./talk

data Options is cli.Cli {
  listen: net.Address,  // where members connect
}

fn main() {
  Options { listen: address } = cli.read<Options>("times")
  with Broker = rooms.new() {
    has_listened = listener.serve(
      address.host,
      address.port,
      talk.options,
      port => Console.line("listening on {address.line_with_port(port)}"),
      connection => talk.handle_connection(edit connection),
      talk.send_goodbye,
    )
    if not has_listened { tasks.quit(1) }
  }
}
