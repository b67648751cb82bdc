// What moving the planning date does to a book's pins. `plan` is the one that's shown before the
// move.
import ./book { Book }
import ./days { Day, EnteredDay }
import ./plan { Plan }
import ./proposal { Proposal }
import ./route

// If `pins_sailed`, the cargo is taken to have sailed as proposed, up to `day`.
pub fn move_to(edit book: Book, plan: Plan, day: EnteredDay, pins_sailed: Bool) {
  unpin_missed(edit book, plan, day)
  if pins_sailed { pin_sailed(edit book, plan, day) }
  book.today = day
}

// A pin to a ship that has left records that the cargo caught it. So a pin that's shown as missed
// is removed, with any after it, if the new date would make it stand.
fn unpin_missed(edit book: Book, plan: Plan, day: Day) {
  for it in plan.proposals {
    missed = it.missed else continue
    kept = it.booking.pinned
    if route.can_connect(it.booking.route.sailings[kept - 1], missed, day) {
      book.set_pins(it.shipment.id, it.shipment.pins[..kept])
    }
  }
}

fn pin_sailed(edit book: Book, plan: Plan, day: Day) {
  for it in sailing_before(plan, day) {
    book.set_pins(it.shipment.id, it.booking.route.legs()[..legs_sailed_before(it, day)])
  }
}

// The proposals that would have left on an unpinned sailing before `day`.
pub fn sailing_before(plan: Plan, day: Day) -> List<Proposal> {
  plan.proposals.filter(it => legs_sailed_before(it, day) > it.booking.pinned)
}

fn legs_sailed_before(proposal: Proposal, day: Day) -> Size {
  proposal.booking.route.sailings.count(it => it.departs < day)
}

// The proposals whose shipments would lose a pin if the date were moved.
pub fn unpinned_by_move(
  take book: Book,
  plan: Plan,
  day: EnteredDay,
  pins_sailed: Bool,
) -> List<Proposal> {
  move_to(edit book, plan, day, pins_sailed)
  plan.proposals.filter(it => {
    book.shipment(it.shipment.id)?.pins.starts_with(it.shipment.pins) != true
  })
}
