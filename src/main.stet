// Serves The Tilting Letter Floor to players with a line-by-line client.
import cli
import io
import net
import tasks
import server/config
import server/listener
import ./hall { Shared, TurnSeconds, default_turn_seconds }
import ./talk
import ./thinker
import ./timekeeper
import ./word { WordList, min_list_size }

data Options is cli.Cli {
  listen: net.Address,                               // where players connect
  words: cli.File,                                   // the word list, with one word on each line
  turn_seconds: TurnSeconds = default_turn_seconds,  // how long a player has for each turn
}

fn load_words(file: cli.File) -> WordList {
  words = WordList.parse(io.read(file.path()))
  Log.line("read {words.size()} words, and skipped {words.skipped_lines} lines")
  if words.size() < min_list_size {
    fail config.exit_error(
      2,
      "the list needs {min_list_size} different words of 3 to 7 letters, A to Z",
    )
  }

  words
}

fn main() {
  Options { listen: address, words: file, turn_seconds } = cli.read<Options>("tilting-floor")
  words = load_words(file)
  with Shared = hall.new(turn_seconds) {
    has_listened = listener.serve(
      address.host,
      address.port,
      talk.options,
      port => Console.line("listening on {address.line_with_port(port)}"),
      connection => talk.handle_connection(edit connection, words),
      talk.send_goodbye,
      background: () => { _ = tasks.all(timekeeper.run, thinker.run) },
    )
    if not has_listened { tasks.quit(1) }
  }
}
