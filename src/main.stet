// question-cards SHOW
//
// Boils a live shopping show's comments down to a few question cards. It reads events from
// standard input and writes messages to standard output, and STOCK_URL says where the stock service
// is.
import cli
import io
import settings
import sockets
import ./show { Show }
import ./stock_service { Service }
import ./worker

// Boils a live show's comments down to a few question cards.
data Options {
  show: cli.File,  // a JSON file of the show's products and topics
}

Options is cli.Cli { show as "SHOW" }

fn read_show(file: Path) -> Show {
  show = settings.json_file<Show>(file)
  show.check()
  show
}

fn main() -> u8 {
  options = cli.read<Options>("question-cards") catch e { return cli.report(e) }
  show = read_show(options.show.path()) catch e { return io.report(2, "question-cards: {e}") }
  service = Service.configured(show.seconds.stock_life) catch e {
    return io.report(2, "question-cards: {e}")
  }

  (ending, received) =
    sockets.until_signal([:int, :term, :hup], 10s, () => worker.run(show, service))
  if received is some(signal) and ending is not :lost_output { Signals.exit_with_signal(signal) }
  ending.exit_code
}
