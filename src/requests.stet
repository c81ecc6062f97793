// Parses a line into a request. README.md lists the commands.
import ./cycle { Phase }
import ./refusal { Refusal }
import ./steps { Step, StepSeconds }
import ./tubes { Grams, Recipe, Rpm, Seconds, Tube, TubeId, TubeWeight, Urgency }

pub type Request =
  | add(Tube)
  | reweigh(id: TubeId, weight: TubeWeight)
  | tube(TubeId)
  | wait(id: TubeId, seconds: Seconds)
  | take_tube(TubeId)
  | list
  | status
  | buckets
  | abort
  | sag(Seconds)
  | open
  | close
  | pause
  | resume
  | clock
  | step(Step)

pub fn parse(line: [u8]) -> Request {
  // A byte that isn't UTF-8 spoils just the word that it's in.
  text = line.utf8_lossy()
  words = text.words().list()
  command = words.first() else fail Refusal.unknown_command
  arguments = words[1..]
  match command {
    "ADD" => :add(parse_tube(arguments))
    "REWEIGH" => {
      [id, grams] = arguments else fail Refusal.bad_arguments
      :reweigh(parse_id(id), parse_weight(grams))
    }
    "TUBE" => :tube(parse_id(only_argument(arguments)))
    "WAIT" => {
      [id, seconds] = arguments else fail Refusal.bad_arguments
      :wait(parse_id(id), parse_seconds(seconds))
    }
    "TAKE" => :take_tube(parse_id(only_argument(arguments)))
    "LIST" => without_arguments(:list, arguments)
    "STATUS" => without_arguments(:status, arguments)
    "BUCKETS" => without_arguments(:buckets, arguments)
    "ABORT" => without_arguments(:abort, arguments)
    "SAG" => :sag(parse_seconds(only_argument(arguments)))
    "OPEN" => without_arguments(:open, arguments)
    "CLOSE" => without_arguments(:close, arguments)
    "PAUSE" => without_arguments(:pause, arguments)
    "RESUME" => without_arguments(:resume, arguments)
    "CLOCK" => without_arguments(:clock, arguments)
    "STEP" => :step(parse_step(arguments))
    else => fail Refusal.unknown_command
  }
}

fn without_arguments(take request: Request, arguments: [Str]) -> Request {
  if not arguments.is_empty() { fail Refusal.bad_arguments }
  request
}

fn only_argument(arguments: [Str]) -> Str {
  [word] = arguments else fail Refusal.bad_arguments
  word
}

fn parse_tube(arguments: [Str]) -> Tube {
  [id, grams, rpm, seconds, urgency] = arguments else fail Refusal.bad_arguments
  Tube {
    id: parse_id(id),
    weight: parse_weight(grams),
    recipe: Recipe { rpm: parse_rpm(rpm), seconds: parse_seconds(seconds) },
    urgency: Urgency.from_name(urgency) else fail Refusal.bad_urgency,
  }
}

fn parse_step(arguments: [Str]) -> Step {
  match arguments {
    [seconds] => Step { seconds: parse_step_seconds(seconds) }
    [seconds, "PHASE", name] => Step {
      seconds: parse_step_seconds(seconds),
      goal: :phase(Phase.from_name(name) else fail Refusal.bad_phase),
    }
    [seconds, "TUBE", id] => Step {
      seconds: parse_step_seconds(seconds),
      goal: :tube(parse_id(id)),
    }
    else => fail Refusal.bad_arguments
  }
}

fn parse_id(word: Str) -> TubeId { TubeId.of(word) else fail Refusal.bad_id }

fn parse_weight(word: Str) -> TubeWeight {
  grams = Grams.read(word) else fail Refusal.bad_weight
  TubeWeight.of(grams) else fail Refusal.bad_weight
}

fn parse_rpm(word: Str) -> Rpm {
  number = word.parse_digits(10) else fail Refusal.bad_rpm
  Rpm.of(number) else fail Refusal.bad_rpm
}

fn parse_seconds(word: Str) -> Seconds {
  number = word.parse_digits(10) else fail Refusal.bad_seconds
  Seconds.of(number) else fail Refusal.bad_seconds
}

fn parse_step_seconds(word: Str) -> StepSeconds {
  number = word.parse_digits(10) else fail Refusal.bad_seconds
  StepSeconds.of(number) else fail Refusal.bad_seconds
}
