// A scene runs the real main on a simulated network and clock. These are about starting and
// stopping the server, and those in scenes/ are about what players see.
import server/scenarios { checkpoint, run_command, send_sigterm, start }
import ./scenes/client { arrive, receive }

const shortest_list =
  "ant art ear eat net rat sea ten east nest rest star earns stare tears treat".replace(" ", "\n")

// Plays a scene against a fresh server. Without `turn_seconds`, it's given no such option.
pub fn with_server(words: [u8] = shortest_list, turn_seconds: Int? = none, scene: fn()) {
  limit = turn_seconds.map(seconds => "--turn-seconds {seconds}") else ""
  options = "--listen 127.0.0.1:8090 --words words.txt {limit}"
  scenarios.run(main, settings: options.words().list(), files: [("words.txt", words)], scene)
}

test "a shutdown says goodbye, and doesn't wait for an idle guest" with scenarios {
  with_server(() => {
    arrive("ann")
    since = checkpoint()
    send_sigterm()
    expect since.exit_codes() == [0]
    expect checkpoint().at - since.at < 1000
    expect receive("ann") == "The temple is closing. Goodbye.\n"
  })
}

test "the host is told how many words were read, and how many lines were skipped" with scenarios {
  list = "{shortest_list}\nSTARE\nox\nlabyrinth\n\n"
  scenarios.run(main, autostart: false, files: [("words.txt", list)], () => {
    since = checkpoint()
    start(["--listen", "127.0.0.1:8090", "--words", "words.txt"])
    expect since.log_lines().has("read 16 words, and skipped 2 lines")
    arrive("ann")
  })
}

test "the server won't start without enough words" with scenarios {
  files: List<(Str, [u8])> = [("few.txt", shortest_list.replace("treat", "ant"))]
  scenarios.run(main, autostart: false, files: files, () => {
    few = run_command("--listen 127.0.0.1:8090 --words few.txt")
    expect few.exit_code == 2 and few.stderr.contains("needs 16 different words")
    expect run_command("--listen 127.0.0.1:8090 --words missing.txt").exit_code == 1
  })
}

test "the server won't start with a bad limit on turns" with scenarios {
  scenarios.run(main, autostart: false, files: [("words.txt", shortest_list)], () => {
    for bad in ["0", "3601", "soon", "-1", "1.5", "2s", "99999999999999999999", ""] {
      refused = run_command("--listen 127.0.0.1:8090 --words words.txt --turn-seconds {bad}")
      expect refused.exit_code == 2 and refused.stderr.contains("--turn-seconds")
      expect refused.stdout == ""
    }
  })
}
