// What the scenes share, to play the lab's callers.
import server/scenarios { write_bytes, write_bytes_until }

// Most scenes use this tube. Alone, it's loaded at 15 s, spun from 19 s, and out at 37 s.
pub const add_a = "ADD a 12.0 1000 5 urgent"
pub const a_spun = "OK a spun run=1 bucket=A at_speed=5/5"

// How long a scene lets a wait go on before it acts.
pub type PauseMs = Int where 0 <= it <= 2_000

// ## Sending and reading

// Sends text on the named connection, which stays open, and returns what arrives within a second.
pub fn send(connection: Str, text: Str) -> Text {
  write_bytes(connection, text, 1s).bytes().utf8_lossy()
}

// Sends one request, and returns the reply without its last newline.
pub fn ask(request: Str) -> Text { send("lab", "{request}\n").trim_suffix("\n") }

// Sends text, and reads until this many lines have arrived or the limit has passed.
pub fn exchange(connection: Str, text: Str, line_count: Int, limit: Duration = 1s) -> List<Text> {
  reply =
    write_bytes_until(connection, text, limit, so_far => so_far.body.count("\n") >= line_count)
  reply.body.lines().map(line => "{line}")
}

// The machine's time in any reply that shows it.
pub fn time_in(reply: Str) -> Int {
  word = reply.words().first_where(word => word.starts_with("time="))
  word?.trim_prefix("time=").to_int() else panic("that reply has no time")
}

// ## Requests whose replies are checked

// Sends requests that each have to get a plain OK.
pub fn accept(requests: [Str]) {
  for request in requests { expect ask(request) == "OK" }
}

pub fn step_by(seconds: Int) { expect ask("STEP {seconds}").starts_with("OK elapsed ") }

// Sends text that begins with a WAIT, which mustn't be answered yet.
pub fn begin_wait(connection: Str, text: Str) { expect exchange(connection, text, 1, 30ms) == [] }

pub fn present_a_under_held_lid() {
  expect exchange("feeder", "OPEN\nADD a 12.0 1000 5 urgent\n", 2) == ["OK", "OK"]
}
