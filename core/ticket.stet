// The numbers that put the desk's calls in order.

must only panic explicitly

// Tells one call of `attach`, `resume` or `withdraw` from every other. A later one has a higher
// number.
pub type Ticket { pub readonly number: Int }

pub type TicketRoll { issued: Int = 0 }

pub fn TicketRoll.new() -> TicketRoll { TicketRoll {} }

pub fn TicketRoll.issue(edit self) -> Ticket {
  claim result.number == @issued and @issued > old @issued

  @issued += 1
  Ticket { number: @issued }
}
