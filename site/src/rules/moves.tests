import ./fixtures { march }
import ./generators { disrupted_book }
import ./proposing

test "the moves are the bookings whose legs or delivery differ, and each reads differently" (
  seed: u16,
  renames: Bool,
) {
  book = disrupted_book(seed, :limits)
  before = Plan.of(book)
  var changed = copy book
  proposing.remember(edit changed, before)
  changed.today = march(seed % 11)
  if renames {
    for edit port in changed.ports { port.name += " Harbour" }
    for edit vessel in changed.vessels { vessel.name += " II" }
  }

  after = Plan.of(changed)
  moved = after.proposals.filter(now => {
    was = before.proposal(now.shipment.id)?.booking else panic("no shipment was removed")
    was.route.legs() != now.booking.route.legs() or was.delivery() != now.booking.delivery()
  })

  listed = since(snapshots(book, before), changed, after)
  expect listed.map(it => it.shipment) == moved.map(it => it.shipment.id)
  expect listed.all(it => it.was != it.now)
}
