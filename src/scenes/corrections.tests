// Correcting a tube's weight with REWEIGH.
import tasks
import server/scenarios { wait }
import ../main { with_server }
import ../tubes { Grams }
import ./lab { a_spun, accept, add_a, ask, begin_wait, exchange, send, step_by }

// Presents t1, t2 and so on, and steps to a second in which they're being loaded. Sixteen fill the
// rotor, and leave no slot for a dummy.
fn load_tubes(count: Int, urgency: Str = "urgent", until: Int = 15) {
  for i in 1..=count { accept(["ADD t{i} 12.0 1000 5 {urgency}"]) }
  step_by(until)
}

// A line for each bucket.
fn buckets() -> List<Text> {
  lines = ask("BUCKETS").lines().map(line => "{line}")
  expect lines[0] == "OK 4"
  lines[1..]
}

// The bucket that BUCKETS shows each tube in, by the tube's id.
fn bucket_by_id(lines: [Text]) -> Map<Text, Text> {
  var found = Map<Text, Text>()
  for line in lines {
    [bucket, _, ..] = line.words().list() else panic("a bucket has a name and a weight")
    for item in line.words().list()[2..] {
      if not item.starts_with("(dummy)") { found[item.cut('=').0] = bucket }
    }
  }

  found
}

fn is_balanced(lines: [Text]) -> Bool {
  grams = lines.map(line => Grams.read(line.words().list()[1]) else panic("that isn't a weight"))
  (grams[0] - grams[2]).abs() <= 1.0 and (grams[1] - grams[3]).abs() <= 1.0
}

// ## Refusals

test "a correction's words are checked first, and then its tube" with scenarios {
  with_server("--paused", () => {
    accept([add_a])
    for words in ["a", "a 12.0 urgent"] { expect ask("REWEIGH {words}") == "ERR bad_arguments" }
    expect ask("REWEIGH a! 99") == "ERR bad_id"
    for words in ["a 4.9", "a 12.45", "b 25.1"] {
      expect ask("REWEIGH {words}") == "ERR bad_weight"
    }

    expect ask("REWEIGH b 12.0") == "ERR no_such_tube"
    step_by(16)
    accept(["ABORT"])
    expect ask("REWEIGH a 12.1") == "ERR too_late"
    expect buckets()[0] == "A 12.0 a=12.0"
  })
}

test "it's too late once a tube's spin has begun, but not for one that's queued" with scenarios {
  with_server("--paused", () => {
    accept([add_a])
    step_by(19)
    for grams in ["12.1", "12.0"] { expect ask("REWEIGH a {grams}") == "ERR too_late" }
    accept(["ADD b 9.0 2000 10 urgent", "REWEIGH b 18.0"])
    for phase in ["braking", "unloading"] {
      expect ask("STEP 100 PHASE {phase}").starts_with("OK reached {phase} ")
      expect ask("REWEIGH a 12.1") == "ERR too_late"
    }

    expect ask("STEP 100 TUBE a")
      == "OK reached loading time=37 run=2 lid=open rpm=0 queued=0 finished=1"
    expect ask("REWEIGH a 12.1") == "ERR too_late"
    expect buckets() == ["A 18.0 b=18.0", "B 0.0", "C 18.0 (dummy)=18.0", "D 0.0"]
  })
}

// ## A tube that's queued

test "a queued tube is loaded by its corrected weight, when it would have been" with scenarios {
  with_server("--paused", () => {
    accept(["ADD a 21.4 1000 5 urgent", "ADD b 12.0 1000 5 urgent"])
    step_by(10)
    accept(["REWEIGH a 12.4"])
    expect ask("STEP 5") == "OK elapsed loading time=15 run=1 lid=open rpm=0 queued=0 finished=0"
    expect buckets() == ["A 12.4 a=12.4", "B 0.0", "C 12.0 b=12.0", "D 0.0"]
  })
}

test "a tube that's corrected twice keeps its place in the queue" with scenarios {
  with_server("--paused", () => {
    for i in 1..=17 { accept(["ADD t{i.zero_pad(2)} 12.0 1000 5 routine"]) }
    accept(["REWEIGH t01 25.0", "REWEIGH t01 12.5"])
    expect ask("STEP 1") == "OK elapsed loading time=1 run=1 lid=open rpm=0 queued=1 finished=0"
    expect ask("TUBE t01") == "OK t01 waiting run=1 bucket=A at_speed=0/5"
    expect ask("TUBE t17") == "OK t17 waiting"
  })
}

test "a correction doesn't disturb a wait for its tube" with scenarios {
  with_server("--paused", () => {
    accept(["ADD r 12.0 1000 5 routine"])
    step_by(299)
    begin_wait("dashboard", "WAIT r 30\n")
    accept(["REWEIGH r 14.0"])
    expect send("dashboard", "") == ""
    expect ask("STEP 100 TUBE r")
      == "OK reached idle time=322 run=1 lid=closed rpm=0 queued=0 finished=1"
    expect exchange("dashboard", "", 1) == ["OK r spun run=1 bucket=A at_speed=5/5"]
  })
}

// ## A load that still balances

test "a tube can be corrected as it's loaded, and its run takes no longer" with scenarios {
  with_server("--paused", () => {
    accept([add_a])
    step_by(16)
    accept(["REWEIGH a 12.4"])
    expect buckets() == ["A 12.4 a=12.4", "B 0.0", "C 12.0 (dummy)=12.0", "D 0.0"]
    expect ask("STEP 100 TUBE a")
      == "OK reached idle time=37 run=1 lid=closed rpm=0 queued=0 finished=1"
  })
}

test "a loaded tube can be corrected while the lid is held" with scenarios {
  with_server("--paused", () => {
    accept([add_a])
    step_by(15)
    accept(["OPEN"])
    step_by(60)
    accept(["REWEIGH a 12.0", "REWEIGH a 11.7", "CLOSE"])
    expect ask("STEP 1") == "OK elapsed spinning time=76 run=1 lid=closed rpm=0 queued=0 finished=0"
    expect buckets()[0] == "A 11.7 a=11.7"
  })
}

test "corrections work on a running clock, and don't disturb a wait" with scenarios {
  with_server(() => {
    accept(["ADD a 20.0 1000 5 urgent", "REWEIGH a 12.0"])
    begin_wait("dashboard", "WAIT a 60\n")
    wait(16s)
    accept(["REWEIGH a 12.4"])
    expect buckets() == ["A 12.4 a=12.4", "B 0.0", "C 12.0 (dummy)=12.0", "D 0.0"]
    expect send("dashboard", "") == ""
    expect exchange("dashboard", "", 1, 30s) == [a_spun]
  })
}

test "a full rotor bears a correction of a gram either way" with scenarios {
  with_server("--paused", () => {
    load_tubes(16, "routine", until: 1)
    accept(["REWEIGH t1 13.0", "REWEIGH t1 11.0"])
    expect ask("STEP 100 PHASE spinning").starts_with("OK reached spinning time=33 ")
  })
}

// ## A load that needs other dummies

test "a correction that would unbalance the load gets it other dummies" with scenarios {
  with_server("--paused", () => {
    accept([add_a])
    step_by(18)
    accept(["REWEIGH a 13.1"])
    expect buckets() == ["A 13.1 a=13.1", "B 0.0", "C 14.0 (dummy)=14.0", "D 0.0"]
    accept(["REWEIGH a 25.0"])
    expect buckets() == ["A 25.0 a=25.0", "B 0.0", "C 24.0 (dummy)=12.0 (dummy)=12.0", "D 0.0"]

    // Loading ends when it would have, and the arm has one more dummy to take out.
    expect ask("STEP 1").starts_with("OK elapsed spinning time=19 ")
    expect ask("STEP 100 TUBE a").starts_with("OK reached idle time=39 ")
    expect ask("TUBE a") == a_spun
  })
}

test "tubes that face each other gain and lose a dummy, and keep their buckets" with scenarios {
  with_server("--paused", () => {
    accept([add_a, "ADD b 12.0 1000 5 urgent"])
    step_by(15)
    accept(["REWEIGH a 20.0"])
    expect buckets() == ["A 20.0 b=12.0 (dummy)=8.0", "B 0.0", "C 20.0 a=20.0", "D 0.0"]
    accept(["REWEIGH b 20.0"])
    expect buckets() == ["A 20.0 b=20.0", "B 0.0", "C 20.0 a=20.0", "D 0.0"]
  })
}

// ## A load that's arranged afresh

test "tubes are arranged afresh if dummies alone can't balance a correction" with scenarios {
  with_server("--paused", () => {
    load_tubes(10)
    accept(["REWEIGH t3 25.0"])
    shown = buckets()
    expect bucket_by_id(shown).size == 10 and is_balanced(shown)
    expect shown.join(" ").contains(" t3=25.0") and shown.join(" ").count("(dummy)") == 1
    expect ask("STEP 100 PHASE spinning")
      == "OK reached spinning time=35 run=1 lid=closed rpm=0 queued=0 finished=0"
    expect ask("STEP 100 TUBE t3")
      == "OK reached idle time=71 run=1 lid=closed rpm=0 queued=0 finished=10"
    for id, bucket in bucket_by_id(shown) {
      expect ask("TUBE {id}") == "OK {id} spun run=1 bucket={bucket} at_speed=5/5"
    }
  })
}

test "tubes in a full rotor only move once a correction needs them to" with scenarios {
  with_server("--paused", () => {
    load_tubes(16)
    accept(["REWEIGH t5 13.0"])
    expect buckets()[0] == "A 49.0 t5=13.0 t6=12.0 t7=12.0 t8=12.0"
    accept(["REWEIGH t6 13.0"])
    found = bucket_by_id(buckets())
    expect found["t5"] != found["t6"]
    expect ask("STEP 100 TUBE t6")
      == "OK reached idle time=79 run=1 lid=closed rpm=0 queued=0 finished=16"
  })
}

test "a load is arranged afresh under a held lid, and a wait carries on" with scenarios {
  with_server("--paused", () => {
    accept(["ADD a 20.0 1000 5 urgent"])
    for id in ["b", "c", "d", "e"] { accept(["ADD {id} 5.0 1000 5 urgent"]) }
    step_by(15)
    accept(["OPEN"])
    step_by(60)
    begin_wait("dashboard", "WAIT a 30\n")
    accept(["REWEIGH a 21.1"])
    shown = buckets()
    expect shown.join(" ").count("(dummy)") == 1
    expect send("dashboard", "") == ""
    accept(["CLOSE"])
    expect ask("STEP 100 TUBE a")
      == "OK reached idle time=102 run=1 lid=closed rpm=0 queued=0 finished=5"
    expect exchange("dashboard", "", 1)
      == ["OK a spun run=1 bucket={bucket_by_id(shown)["a"]} at_speed=5/5"]
  })
}

// ## A load that can't be balanced

test "a correction that can't be balanced ends the run before it spins" with scenarios {
  with_server("--paused", () => {
    load_tubes(16)
    before = buckets()
    expect ask("REWEIGH t5 25.0") == "OK aborted"
    expect ask("STATUS") == "OK unloading time=15 run=1 lid=open rpm=0 queued=0 finished=0"
    expect buckets() == before
    expect ask("REWEIGH t5 12.0") == "ERR too_late"
    expect ask("STEP 100 TUBE t5")
      == "OK reached idle time=47 run=1 lid=closed rpm=0 queued=0 finished=16"
    expect ask("TUBE t5") == "OK t5 interrupted run=1 bucket=A at_speed=0/5"
  })
}

test "a correction that can't be balanced does just what ABORT does" with scenarios {
  grams = each("13.1", "10.9", "25.0")
  lid = each("CLOSE", "OPEN")
  var sequels = List<Text>()
  for (request, reply) in [("ABORT", "OK"), ("REWEIGH t1 {grams}"[..], "OK aborted")] {
    with_server("--paused", () => {
      load_tubes(16, "routine", until: 1)
      accept([lid, add_a])
      step_by(31)
      begin_wait("dashboard", "WAIT t1 30\n")
      expect ask(request) == reply
      sequels.push(ask("STATUS\nBUCKETS\nLIST\nSTEP 100 TUBE t1\nLIST"))
      expect exchange("dashboard", "", 1) == ["OK t1 interrupted run=1 bucket=C at_speed=0/5"]
    })
  }

  expect sequels[0] == sequels[1]
}

// ## Corrections at once

// Corrects the four tubes in bucket A at once, and returns the replies in sorted order.
fn race_corrections(grams: Str) -> List<Text> {
  load_tubes(16, "routine", until: 1)
  ids = bucket_by_id(buckets()[..1]).keys()
  simulate(only: [], () => tasks.map(ids, id => send(id, "REWEIGH {id} {grams}\n"))).sorted()
}

test "corrections at once that would overload one bucket are all balanced" with scenarios {
  with_server("--paused", () => {
    expect race_corrections("12.6") == ["OK\n", "OK\n", "OK\n", "OK\n"]
    shown = buckets()
    expect is_balanced(shown) and shown.join(" ").count("=12.6") == 4
  })
}

test "of corrections at once that can't be balanced, the first ends the run" with scenarios {
  with_server("--paused", () => {
    expect race_corrections("25.0")
      == ["ERR too_late\n", "ERR too_late\n", "ERR too_late\n", "OK aborted\n"]
    expect buckets()[0].starts_with("A 48.0 ")
  })
}
