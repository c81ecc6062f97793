// Gives each tube in the machine a serial number. An id can be used again once its tube is taken,
// but a number can't, so it's how a wait tells its own tube from a later one.
import shared_state { Table, Visitor }

pub type Serials {
  pub readonly issued: Size = 0,  // How many tubes have had a number. The first had 0.
  by_id: Table<Text, Size> = Table(),
}
  claim every id: Text {
    if @get(id) is some(serial) { serial < @issued }
  }

  // No two tubes have the same number.
  claim every id: Text {
    every other: Text {
      if @has(id) and @get(id) == @get(other) { id == other }
    }
  }

// A tube keeps its number for as long as it has one, and a number never passes to another tube.
pub spec fn Serials.follows_from(self, before: Serials) -> Bool {
  @issued >= before.issued and every id: Text {
    if @get(id) is some(serial) {
      if before.has(id) { before.get(id) == serial } else { serial >= before.issued }
    }
  }
}

pub fn Serials.new() -> Serials { Serials {} }

pub fn Serials.visit_tables(edit self, edit visitor: Visitor) { @by_id.visit(edit visitor) }

pub fn Serials.has(self, id: Str) -> Bool { @by_id.has(id) }

pub fn Serials.get(self, id: Str) -> Size? { @by_id.get(id) }

pub fn Serials.at(self, id: Str) -> Size { @by_id.at(id) }

pub fn Serials.issue(edit self, id: Str) {
  @by_id.put(id, @issued)
  @issued += 1
}

pub fn Serials.remove(edit self, id: Str) { @by_id.remove(id) }
