// The waits that are under way. A finished tube that's taken leaves its last report here, for just
// as long as someone is still waiting for it.
import shared_state { Table, Visitor }
import ./machine { Spin }

// Stands for one wait, for the tube that has this serial number.
pub data Ticket { serial: Size, number: Size }

// A tube that someone is waiting for.
pub type Awaited {
  pub readonly id: Text,
  pub readonly taken: Spin? = none,  // How it came out, once it's been taken from the rack.
  tickets: Table<Size, ()> = Table(),
}

pub type Waits { begun: Size = 0, pub readonly by_serial: Table<Size, Awaited> = Table() }

pub fn Waits.new() -> Waits { Waits {} }

pub fn Waits.visit_tables(edit self, edit visitor: Visitor) {
  @by_serial.visit_with_rows(edit visitor, Awaited.visit_tables)
}

fn Awaited.visit_tables(edit self, edit visitor: Visitor) { @tickets.visit(edit visitor) }

pub fn Waits.begin(edit self, id: Str, serial: Size) -> Ticket {
  number = @begun
  @begun += 1
  @by_serial.get_or_insert(serial, Awaited { id }).tickets.put(number, ())
  Ticket { serial, number }
}

pub fn Waits.keep_if_awaited(edit self, serial: Size, spin: Spin) {
  if edit @by_serial.get_to_edit(serial) is some(awaited) { awaited.taken = spin }
}

// A cleanup may run twice, so this goes by the wait's own number and not by a count.
pub fn Waits.end(edit self, ticket: Ticket) {
  edit awaited = @by_serial.get_to_edit(ticket.serial) else return
  awaited.tickets.remove(ticket.number)
  if awaited.tickets.is_empty() { @by_serial.remove(ticket.serial) }
}
