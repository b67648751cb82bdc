import ./fixtures { Extras, disrupted_book, march }
import ./model
import ./proposing

test "the changes are the bookings whose legs or delivery differ, and each reads differently" (
  seed: u16,
  renames: Bool,
) {
  book = disrupted_book(seed, :limits)
  before = Plan.of(book)
  var changed = copy book
  proposing.remember(edit changed, before)
  changed.today = march(seed % 11)
  if renames {
    for edit port in changed.ports { port.name += " Harbour" }
    for edit vessel in changed.vessels { vessel.name += " II" }
  }

  after = Plan.of(changed)
  moved = after.proposals.filter(now => {
    was = before.proposal(now.shipment.id)?.booking else panic("no shipment was removed")
    was.route.legs() != now.booking.route.legs() or was.delivery() != now.booking.delivery()
  })

  listed = changes(summaries(book, before), changed, after)
  expect listed.map(it => it.shipment) == moved.map(it => it.shipment.id)
  expect listed.all(it => it.was != it.now)
}

test "on any planning date, cargo is flagged just if it's on a ship that leaves before it's ready" (
  seed: u16,
  counts_at_origin: Bool,
) {
  var book = disrupted_book(seed, :limits, extras: Extras { origins: true })
  book.counts_at_origin = counts_at_origin
  for today in [0, 3, 6, 9, 12, 90] {
    book.today = march(today)
    timetabled = model.sailings(book)
    for it in Plan.of(book).proposals {
      too_soon = timetabled.filter(sailing => {
        it.booking.route.legs().has(sailing.leg) and sailing.departs < it.shipment.ready
      })

      (departs, said) = (too_soon.map(sailing => sailing.departs).min(), troubles(book, it))
      expect said.contains("leaves before it's ready")
        == (departs is some(day) and day >= book.today)
      expect said.contains("left before it was ready")
        == (departs is some(day) and day < book.today)
    }
  }
}
