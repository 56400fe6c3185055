// The loop that owns the desk, feeds it and writes out what it decides.
import io
import ./desk { Desk }
import ./feed { Feed }
import ./messages { Message }
import ./show { Show }

pub table Ending | exit_code: u8 {
  clean          | 0
  bad_input      | 1
  lost_output    | 3
}

pub fn run(take show: Show) -> Ending {
  var desk = Desk.new(show), feed = Feed.new()
  while not feed.has_ended { feed.read_into(edit desk) }

  for handoff in desk.close() {
    io.write_stdout(Message.handoff(handoff).line()) catch e {
      Log.line("question-cards: output was lost: {e}")
      return :lost_output
    }
  }

  if feed.had_errors { :bad_input } else { :clean }
}
