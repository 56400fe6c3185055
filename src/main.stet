// question-cards SHOW
//
// Boils a live shopping show's comments down to a few question cards. It reads events from
// standard input and writes messages to standard output, and STOCK_URL says where the stock service
// is, if there is one.
import cli
import io
import settings
import sockets
import ./output
import ./show { Show }
import ./stock_service { Service }
import ./worker

// A reply is only written by worker.reply, which keeps the pace and the stock answers' deadlines.
claim before output.send(message) { message is not :reply(_) }
claim never uses output.send_within except [worker.reply, output.send]
claim never uses Stdout except [output.send_within, cli.read, cli.report]

// Boils a live show's comments down to a few question cards.
data Options {
  show: cli.File,  // a JSON file of the show's products and topics
}

Options is cli.Cli { show as "SHOW" }

fn read_show(file: Path) -> Show {
  show = settings.json_file<Show>(file)
  show.check()
  show
}

fn main() -> u8 {
  options = cli.read<Options>("question-cards") catch e { return cli.report(e) }
  show = read_show(options.show.path()) catch e { return io.report(2, "question-cards: {e}") }
  service = Service.configured(show.seconds.stock_life) catch e {
    return io.report(2, "question-cards: {e}")
  }

  if service is none {
    Log.line("question-cards: STOCK_URL isn't set, so stock questions go to the host")
  }

  (ending, received) =
    sockets.until_signal([:int, :term, :hup], 10s, () => worker.run(show, service))
  if received is some(signal) and ending is not :lost_output { Signals.exit_with_signal(signal) }
  ending.exit_code
}
