// A tube as a caller presents it. Each range is part of a type, so it's checked once, where a
// request is read.

pub type Grams = Decimal(1)
pub type TubeWeight = Grams where 5.0 <= it <= 25.0
pub type Rpm = Int where 100 <= it <= 10_000
pub type Seconds = Int where 1 <= it <= 7_200
pub type TubeId = Text where is_tube_id(it)

fn is_tube_id(text: Str) -> Bool {
  1 <= text.size <= 32 and text.bytes.all(c => c is 'A'..='Z' | 'a'..='z' | '0'..='9' | '-' | '_')
}

// The full speed, and how long a tube has to spend at it.
pub data Recipe { rpm: Rpm, seconds: Seconds }

// Patience is how many seconds a tube may be kept waiting in the hope of a fuller batch.
pub table Urgency | patience: Int {
  urgent          | 15
  routine         | 300
}

pub data Tube { id: TubeId, weight: TubeWeight, recipe: Recipe, urgency: Urgency }

// What a correction to the tube with that id makes of this one.
pub spec fn Tube.corrected(self, id: Str, weight: TubeWeight) -> Tube {
  if @id == id { Tube { ..self, weight } } else { self }
}
