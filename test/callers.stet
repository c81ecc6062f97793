// Fills the built server with callers. How many fit depends on the process's limit on open files,
// which a simulated network doesn't have.
import tasks
import ./harness { Caller, connect, with_server }

const open_file_limit = 1_024
const max_callers = 448  // README.md gives this figure.

// README.md says that a close is seen behind this much, which is 64 KB.
const longest_script: Text = "TAKE slow\n" + "CLOCK\n".repeat(10_921)

// What a caller sends just before it hangs up.
const farewells: List<Text> = [
  "",
  "TUBE sl",
  "LIST\n",
  "SPIN\n",
  "WAIT slow 7200\n",
  "WAIT slow 7200\nTUBE sl",
  "WAIT slow 1\nWAIT slow 7200\n",
  "WAIT slow 7200\n" + longest_script,
]

fn main() {
  with_server(open_file_limit: open_file_limit, () => {
    queue_slow_tube()
    check_leaving_makes_room()
    check_half_closed_callers()

    // In a crowd, a half-closed caller is turned away, and its TAKE isn't carried out.
    var displaced = send_and_shut("WAIT slow 7200\nTAKE slow\n"), callers = fill_server()
    demand_turned_away(edit displaced)

    check_one_too_many(edit callers)
    check_silent_caller_gives_way(edit callers)
  })
}

// The held lid keeps this tube in the queue, however long the script takes.
fn queue_slow_tube() {
  var lab = connect()
  for request in ["OPEN", "ADD slow 12 100 5 routine"] { lab.demand(request, "OK") }
}

// However a full house of callers leaves, there's room for as many again.
fn check_leaving_makes_room() {
  for last_words in farewells {
    for is_reset in [false, true] {
      for caller in take fill_server() {
        caller.send(last_words)
        if is_reset { caller.reset_when_dropped() }
      }
    }
  }
}

fn check_half_closed_callers() {
  // Callers that have only closed their sending sides get their whole waits while there's room.
  _ = tasks.sleep(1500ms)
  _ = tasks.map_index(max_callers * 3 / 4, _ => {
    asked = Clock.monotonic()
    demand_replies(send_and_shut("WAIT slow 2\n"), ["OK slow waiting"])
    if Clock.monotonic() - asked < 2s { panic("a wait ended early") }
  })

  // They change nothing afterwards, even if the close came behind the longest script.
  demand_replies(send_and_shut("WAIT slow 1\n{longest_script}"), [
    "OK slow waiting", "ERR sender_closed",
  ])
}

// One more is turned away, and its request isn't carried out.
fn check_one_too_many(edit callers: List<Caller>) {
  var extra = connect()
  extra.send("ADD extra 12 3000 600 routine\n")
  demand_turned_away(edit extra)
  for edit caller in callers { caller.demand("TUBE extra", "ERR no_such_tube") }
}

// A caller that leaves makes room. One that takes its place and never speaks has to give it up.
fn check_silent_caller_gives_way(edit callers: List<Caller>) {
  _ = callers.pop()
  _ = tasks.sleep(1s)
  var silent = connect()
  _ = tasks.sleep(6s)
  var newcomer = connect()
  newcomer.demand("ADD extra 12 3000 600 routine", "OK")
  demand_turned_away(edit silent)
  for edit caller in callers { caller.demand("TUBE extra", "OK extra waiting") }
}

fn fill_server() -> List<Caller> {
  _ = tasks.sleep(1500ms)  // The server needs a moment to see that the last callers have gone.
  var callers = List<Caller>()
  for i in 0..max_callers {
    callers.push(connect())
    callers[i].demand("TUBE slow", "OK slow waiting")
  }

  callers
}

fn send_and_shut(requests: Str) -> Caller {
  caller = connect()
  caller.send(requests)
  caller.close_sending_side()
  caller
}

fn demand_replies(take caller: Caller, replies: [Str]) {
  for expected in replies {
    reply = caller.read_reply()
    if reply != expected { panic("a caller got {reply}, and not {expected}") }
  }
}

fn demand_turned_away(edit caller: Caller) {
  if caller.read_reply() != "ERR server_full" { panic("a caller wasn't turned away") }
  _ = caller.read_reply() catch :closed { return }
  panic("the connection stayed open after server_full")
}
