// Which tubes a run takes, and what ABORT, SAG and the lid do to it.
import tasks
import server/scenarios { wait }
import ../main { with_server }
import ./lab { accept, add_a, ask, send, step_by }

// ## Batches

test "an urgent tube takes a routine one with it, and both come out spun" with scenarios {
  with_server(() => {
    expect ask("ADD a 12.4 3000 30 routine") == "OK"
    expect ask("ADD b 12.9 3000 30 urgent") == "OK"
    expect ask("ADD c 12.4 1500 30 routine") == "OK"
    wait(14s)
    expect ask("STATUS") == "OK idle time=14 run=0 lid=closed rpm=0 queued=3 finished=0"
    wait(1s)
    expect ask("STATUS") == "OK loading time=15 run=1 lid=open rpm=0 queued=1 finished=0"
    wait(29s)
    expect ask("STATUS") == "OK spinning time=44 run=1 lid=closed rpm=3000 queued=1 finished=0"
    expect ask("TUBE a") == "OK a waiting run=1 bucket=C at_speed=10/30"
    expect ask("ADD a 12.4 3000 30 routine") == "ERR duplicate_id"
    wait(36s)
    expect ask("STATUS") == "OK idle time=80 run=1 lid=closed rpm=0 queued=1 finished=2"
    expect ask("TUBE a") == "OK a spun run=1 bucket=C at_speed=30/30"
    expect ask("TUBE b") == "OK b spun run=1 bucket=A at_speed=30/30"
    expect ask("TUBE c") == "OK c waiting"
  })
}

test "an urgent tube doesn't give way to a routine one that no run left behind" with scenarios {
  with_server(() => {
    expect ask("OPEN") == "OK"
    expect ask("ADD slow 12 100 5 routine") == "OK"
    expect ask("ADD a 12 200 5 urgent") == "OK"
    expect ask("ADD b 12 200 300 urgent") == "OK"
    wait(300s)
    expect ask("CLOSE") == "OK"
    wait(20s)
    expect ask("STATUS").starts_with("OK spinning time=320 run=2 ")

    // Both runs left "slow" behind. Its successor is overdue by the time that the second ends.
    expect ask("TAKE slow") == "OK slow waiting"
    expect ask("ADD later 12 100 5 routine") == "OK"
    expect ask("ADD rush 12 200 5 urgent") == "OK"
    wait(400s)
    expect ask("TUBE rush") == "OK rush spun run=3 bucket=A at_speed=5/5"
    expect ask("TUBE later") == "OK later spun run=4 bucket=A at_speed=5/5"
  })
}

// ## Time at speed

test "a spin that's aborted one second short is interrupted, and stays so" with scenarios {
  with_server(() => {
    expect ask("ABORT") == "ERR not_running"
    expect ask("ADD a 12 3000 30 urgent") == "OK"
    wait(63s)
    expect ask("ABORT") == "OK"
    expect ask("TUBE a") == "OK a waiting run=1 bucket=A at_speed=29/30"
    wait(400s)
    expect ask("TUBE a") == "OK a interrupted run=1 bucket=A at_speed=29/30"
  })
}

test "an interrupted tube is only spun again if it's presented again, from zero" with scenarios {
  with_server("--paused", () => {
    accept([add_a])
    step_by(26)
    accept(["ABORT"])
    expect ask("STEP 1000")
      == "OK elapsed idle time=1026 run=1 lid=closed rpm=0 queued=0 finished=1"
    expect ask(add_a) == "ERR duplicate_id"
    expect ask("TAKE a") == "OK a interrupted run=1 bucket=A at_speed=2/5"
    accept([add_a])
    expect ask("STEP 100 TUBE a")
      == "OK reached idle time=1063 run=2 lid=closed rpm=0 queued=0 finished=1"
    expect ask("TUBE a") == "OK a spun run=2 bucket=A at_speed=5/5"
  })
}

test "time below full speed doesn't count toward a spin" with scenarios {
  with_server(() => {
    expect ask("ADD a 12 3000 30 urgent") == "OK"
    wait(44s)
    expect ask("SAG 20") == "OK"
    wait(20s)
    expect ask("STATUS").contains(" rpm=2000 ")
    wait(5s)
    expect ask("TUBE a") == "OK a waiting run=1 bucket=A at_speed=10/30"
    wait(36s)
    expect ask("TUBE a") == "OK a spun run=1 bucket=A at_speed=30/30"
  })
}

test "the heaviest tube gets the whole of the longest and fastest spin" with scenarios {
  with_server("--paused", () => {
    accept(["ADD a 25.0 10000 7200 urgent"])
    expect ask("STEP 86400 PHASE braking")
      == "OK reached braking time=7271 run=1 lid=closed rpm=10000 queued=0 finished=0"
    expect ask("STEP 86400 TUBE a")
      == "OK reached idle time=7317 run=1 lid=closed rpm=0 queued=0 finished=1"
  })
}

// ## The lid

test "no run begins while a caller holds the lid open" with scenarios {
  with_server(() => {
    expect ask("OPEN") == "OK"
    expect ask("ADD a 12 3000 30 urgent") == "OK"
    wait(60s)
    expect ask("STATUS") == "OK idle time=60 run=0 lid=held rpm=0 queued=1 finished=0"
    expect ask("CLOSE") == "OK"
    wait(6s)
    expect ask("OPEN") == "ERR lid_locked"
    expect ask("STATUS") == "OK spinning time=66 run=1 lid=closed rpm=200 queued=0 finished=0"
  })
}

test "a held lid outlasts its caller, and any other can close it" with scenarios {
  with_server(() => {
    expect send("gone", "OPEN\n") == "OK\n"
    scenarios.close("gone")
    wait(1s)
    expect ask("STATUS").contains(" lid=held ")
    expect ask("CLOSE") == "OK"
    expect ask("STATUS").contains(" lid=closed ")
  })
}

test "a rotor that a sag has stopped stays locked until a second after ABORT" with scenarios {
  with_server("--paused", () => {
    accept([add_a])
    step_by(26)
    accept(["SAG 100"])
    expect ask("STEP 20")
      == "OK elapsed spinning time=46 run=1 lid=closed rpm=0 queued=0 finished=0"
    expect ask("OPEN") == "ERR lid_locked"
    accept(["ABORT"])
    expect ask("OPEN") == "ERR lid_locked"
    step_by(1)
    accept(["OPEN"])
    expect ask("STEP 100 TUBE a")
      == "OK reached idle time=51 run=1 lid=held rpm=0 queued=0 finished=1"
  })
}

test "callers that abort and open at once can't get at a turning rotor" with scenarios {
  with_server(() => {
    expect ask("ADD a 12 3000 30 urgent") == "OK"
    wait(40s)
    requests = ["ABORT\nOPEN\n", "OPEN\nABORT\n"]
    replies = simulate(only: [], () => tasks.map_index(2, i => send("caller-{i}", requests[i])))
    expect replies.join("").lines().sorted()
      == ["ERR lid_locked", "ERR lid_locked", "ERR not_running", "OK"]
  })
}
