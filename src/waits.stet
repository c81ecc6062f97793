// The waits that are under way. A finished tube that's taken leaves its last report here, for just
// as long as someone is still waiting for it.
import shared_state { Table, Visitor }
import ./reports { Spin }
import ./serials { Serials }

// Stands for one wait, for the tube that has this serial number.
pub data Ticket { serial: Size, number: Size }

// A tube that someone is waiting for. A change copies this, so it only counts its waits.
pub type Awaited {
  pub readonly id: Text,
  pub readonly taken: Spin? = none,  // How it came out, once it's been taken from the rack.
  wait_count: Size = 0,
  numbers: ProofOnly<SpecSet<Size>> = proof_only(SpecSet<Size>()),
}

pub type Waits {
  begun: Size = 0,
  tickets: Table<Ticket, ()> = Table(),
  pub readonly by_serial: Table<Size, Awaited> = Table(),
}
  claim every ticket: Ticket {
    if @has(ticket) { ticket.number < @begun }
  }

  // Each wait is counted for its own tube, and nothing is kept of a tube that has none.
  claim every ticket: Ticket {
    @has(ticket)
      == (@by_serial.get(ticket.serial) is some(awaited) and awaited.numbers.has(ticket.number))
  }

  claim every serial: Size {
    if @by_serial.get(serial) is some(awaited) { awaited.wait_count == awaited.numbers.size() > 0 }
  }

// A tube that's waited for was presented, and its last report is only kept once it has left.
pub spec fn Waits.agrees_with(self, serials: Serials) -> Bool {
  every serial: Size {
    if @by_serial.get(serial) is some(awaited) {
      serial < serials.issued and every id: Text {
        if serials.get(id) == serial { awaited.id == id and awaited.taken is none }
      }
    }
  }
}

pub fn Waits.new() -> Waits { Waits {} }

pub fn Waits.visit_tables(edit self, edit visitor: Visitor) {
  @tickets.visit(edit visitor)
  @by_serial.visit(edit visitor)
}

// The wait has begun, and hasn't ended.
pub fn Waits.has(self, ticket: Ticket) -> Bool { @tickets.has(ticket) }

pub fn Waits.begin(edit self, id: Str, serial: Size) -> Ticket {
  ticket = Ticket { serial, number: @begun }
  @begun += 1
  @tickets.put(ticket, ())
  edit awaited = @by_serial.get_or_insert(serial, Awaited { id })
  awaited.wait_count += 1
  awaited.numbers = proof_only(awaited.numbers.with_key(ticket.number))
  ticket
}

pub fn Waits.keep_if_awaited(edit self, serial: Size, spin: Spin) {
  if edit @by_serial.get_to_edit(serial) is some(awaited) { awaited.taken = spin }
}

pub fn Waits.end(edit self, ticket: Ticket) {
  if not @has(ticket) { return }  // A cleanup may run twice.

  @tickets.remove(ticket)
  edit awaited = @by_serial.at_to_edit(ticket.serial)
  awaited.wait_count -= 1
  awaited.numbers = proof_only(awaited.numbers.without(ticket.number))
  if awaited.wait_count == 0 { @by_serial.remove(ticket.serial) }
}
