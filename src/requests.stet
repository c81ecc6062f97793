// Parses a line into a request. README.md lists the commands.
import ./cycle { Phase }
import ./refusal { Refusal }
import ./steps { Step, StepSeconds }
import ./tubes { Grams, Recipe, Rpm, Seconds, Tube, TubeId, TubeWeight, Urgency }

pub type Request =
  | add(Tube)
  | reweigh(id: TubeId, weight: TubeWeight)
  | tube(TubeId)
  | wait(id: TubeId, seconds: Seconds)
  | take_tube(TubeId)
  | list
  | status
  | buckets
  | abort
  | sag(Seconds)
  | open
  | close
  | pause
  | resume
  | clock
  | step(Step)

pub fn parse(line: [u8]) -> Request {
  // A byte that isn't UTF-8 spoils just the word that it's in.
  text = line.utf8_lossy()
  match text.words().list() {
    ["ADD", id, grams, rpm, seconds, urgency] => :add(Tube {
      id: parse_id(id),
      weight: parse_weight(grams),
      recipe: Recipe { rpm: parse_rpm(rpm), seconds: parse_seconds(seconds) },
      urgency: Urgency.from_name(urgency) else fail Refusal.bad_urgency,
    })
    ["REWEIGH", id, grams] => :reweigh(parse_id(id), parse_weight(grams))
    ["TUBE", id] => :tube(parse_id(id))
    ["WAIT", id, seconds] => :wait(parse_id(id), parse_seconds(seconds))
    ["TAKE", id] => :take_tube(parse_id(id))
    ["LIST"] => :list
    ["STATUS"] => :status
    ["BUCKETS"] => :buckets
    ["ABORT"] => :abort
    ["SAG", seconds] => :sag(parse_seconds(seconds))
    ["OPEN"] => :open
    ["CLOSE"] => :close
    ["PAUSE"] => :pause
    ["RESUME"] => :resume
    ["CLOCK"] => :clock
    ["STEP", seconds] => :step(Step { seconds: parse_step_seconds(seconds) })
    ["STEP", seconds, "PHASE", name] => :step(Step {
      seconds: parse_step_seconds(seconds),
      goal: :phase(Phase.from_name(name) else fail Refusal.bad_phase),
    })
    ["STEP", seconds, "TUBE", id] =>
      :step(Step { seconds: parse_step_seconds(seconds), goal: :tube(parse_id(id)) })
    [word, ..] if is_command(word) => fail Refusal.bad_arguments
    else => fail Refusal.unknown_command
  }
}

fn is_command(word: Str) -> Bool {
  word is "ADD" | "TUBE" | "WAIT" | "TAKE" | "LIST" | "STATUS" | "BUCKETS" | "ABORT" | "SAG"
    | "OPEN" | "CLOSE" | "PAUSE" | "RESUME" | "CLOCK" | "STEP" | "REWEIGH"
}

fn parse_id(word: Str) -> TubeId { TubeId.of(word) else fail Refusal.bad_id }

fn parse_weight(word: Str) -> TubeWeight {
  grams = Grams.read(word) else fail Refusal.bad_weight
  TubeWeight.of(grams) else fail Refusal.bad_weight
}

fn parse_rpm(word: Str) -> Rpm {
  number = word.parse_digits(10) else fail Refusal.bad_rpm
  Rpm.of(number) else fail Refusal.bad_rpm
}

fn parse_seconds(word: Str) -> Seconds {
  number = word.parse_digits(10) else fail Refusal.bad_seconds
  Seconds.of(number) else fail Refusal.bad_seconds
}

fn parse_step_seconds(word: Str) -> StepSeconds {
  number = word.parse_digits(10) else fail Refusal.bad_seconds
  StepSeconds.of(number) else fail Refusal.bad_seconds
}
