// Runs the sessions in README.md.
import server/scenarios { wait }
import ../main { with_server }
import ./lab { ask }

const readme: [u8] = embed "../../README.md"

// Each request in a text's examples, with the reply that's shown for it.
fn turns_in(text: Str) -> List<(Text, Text)> {
  var turns = List<(Text, Text)>()
  for paragraph in text.split_text("\n\n") {
    example = paragraph.strip_prefix("    > ") else continue
    for turn in example.split_text("\n    > ") {
      lines = turn.lines().map(line => line.trim())
      turns.push((lines[0], lines[1..].join("\n")))
    }
  }

  turns
}

test "the sessions in README.md run exactly as shown, at any typing speed" with scenarios {
  // A session begins with the command that starts its server.
  text = readme.utf8_lossy()
  [_, first, second] = text.split_text("    tmp/main --listen 127.0.0.1:9000").list()
    else panic("README.md has two sessions")
  session = each(first, second)
  (options, _) = session.cut('\n')
  turns = turns_in(session)
  expect turns.size == session.count("\n    > ") > 0

  pause = each(0s, 2s, 20s)
  with_server(options, () => {
    for (request, reply) in turns {
      wait(pause)
      expect ask(request) == reply
    }
  })
}
