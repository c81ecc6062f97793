// Runs the examples in README.md.
import server/scenarios
import ../main { with_server }
import ./lab { ask }

const readme: [u8] = embed "../../README.md"

test "the stepped test in README.md runs exactly as shown" with scenarios {
  (_, rest) = readme.utf8_lossy().cut_text("--paused\n\n    > ")
  (session, _) = (rest else panic("README.md has a stepped test")).cut_text("\n\n")
  with_server("--paused", () => {
    for turn in session.split_text("\n    > ") {
      [request, reply] = turn.lines() else panic("each request has one line of reply")
      expect ask(request) == reply.trim()
    }
  })
}
