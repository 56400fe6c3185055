// question-cards SHOW
//
// Boils a live shopping show's comments down to a few question cards.
import cli
import io
import settings
import ./show { Show }
import ./worker

// Boils a live show's comments down to a few question cards.
data Options {
  show: cli.File,  // a JSON file of the show's products and topics
}

Options is cli.Cli { show as "SHOW" }

fn read_show(file: Path) -> Show {
  show = settings.json_file<Show>(file)
  show.check()
  show
}

fn main() -> u8 {
  options = cli.read<Options>("question-cards") catch e { return cli.report(e) }
  show = read_show(options.show.path()) catch e { return io.report(2, "question-cards: {e}") }
  worker.run(show).exit_code
}
