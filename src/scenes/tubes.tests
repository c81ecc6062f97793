// Presenting tubes, looking at them and taking them.
import tasks
import server/scenarios { wait }
import ../main { with_server }
import ./lab { accept, ask, send }

test "every caller sees a tube that one has presented" with scenarios {
  with_server(() => {
    expect ask("TUBE a") == "ERR no_such_tube"
    expect ask("ADD a 12.4 3000 600 routine") == "OK"
    expect send("other", "TUBE a\r\n") == "OK a waiting\n"
  })
}

test "of callers that present the same tube at once, just one succeeds" with scenarios {
  with_server(() => {
    replies = simulate(
      only: [],
      () => tasks.map_index(3, i => send("caller-{i}", "ADD a 12 3000 600 routine\n")),
    )
    expect replies.sorted() == ["ERR duplicate_id\n", "ERR duplicate_id\n", "OK\n"]
  })
}

test "the buckets and the list show a run in progress" with scenarios {
  with_server(() => {
    expect ask("LIST") == "OK 0"
    expect ask("BUCKETS") == "OK 0"
    expect ask("ADD z 12.4 3000 30 urgent") == "OK"
    expect ask("ADD y 9 3000 30 routine") == "OK"
    expect ask("ADD x 11.1 3000 30 routine") == "OK"
    expect ask("ADD other 12 1500 30 routine") == "OK"
    wait(15s)
    expect ask("BUCKETS") == """
      OK 4
      A 20.1 y=9.0 x=11.1
      B 0.0
      C 20.4 z=12.4 (dummy)=8.0
      D 0.0
      """
    expect ask("LIST") == """
      OK 4
      other waiting
      x waiting run=1 bucket=A at_speed=0/30
      y waiting run=1 bucket=A at_speed=0/30
      z waiting run=1 bucket=C at_speed=0/30
      """
  })
}

test "the list is in the order of the ids' bytes" with scenarios {
  with_server("--paused", () => {
    for id in ["t2", "t10", "a", "_", "A", "9", "-"] { accept(["ADD {id} 12.0 1000 5 routine"]) }
    expect ask("LIST") == """
      OK 7
      - waiting
      9 waiting
      A waiting
      _ waiting
      a waiting
      t10 waiting
      t2 waiting
      """
  })
}

test "a tube can be taken before its run or after it, which frees its id" with scenarios {
  with_server(() => {
    expect ask("ADD a 12 200 5 urgent") == "OK"
    expect ask("ADD b 12 200 5 urgent") == "OK"
    expect ask("TAKE b") == "OK b waiting"
    wait(15s)
    expect ask("TAKE a") == "ERR in_rotor"
    wait(15s)
    expect ask("TAKE a") == "OK a spun run=1 bucket=A at_speed=5/5"
    expect ask("TAKE a") == "ERR no_such_tube"
    expect ask("LIST") == "OK 0"
    expect ask("ADD a 12 200 5 urgent") == "OK"
  })
}

test "of callers that take the same tube at once, just one gets it" with scenarios {
  with_server(() => {
    expect ask("ADD a 12 3000 600 routine") == "OK"
    replies = simulate(only: [], () => tasks.map_index(3, i => send("caller-{i}", "TAKE a\n")))
    expect replies.sorted() == ["ERR no_such_tube\n", "ERR no_such_tube\n", "OK a waiting\n"]
  })
}
