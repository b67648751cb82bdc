import ./fixtures { march }
import ./generators { Extras, disrupted_book }
import ./model
import ./plan { Plan }

test "on any planning date, cargo is flagged just if it's on a ship that leaves before it's ready" (
  seed: u16,
  counts_at_origin: Bool,
) {
  var book = disrupted_book(seed, :limits, extras: Extras { origins: true })
  book.counts_at_origin = counts_at_origin
  for today in [0, 3, 6, 9, 12, 90] {
    book.today = march(today)
    timetabled = model.sailings(book)
    for it in Plan.of(book).proposals {
      too_soon = timetabled.filter(sailing => {
        it.booking.route.legs().has(sailing.leg) and sailing.departs < it.shipment.ready
      })

      (departs, said) = (too_soon.map(sailing => sailing.departs).min(), troubles(book, it))
      expect said.contains("leaves before it's ready")
        == (departs is some(day) and day >= book.today)
      expect said.contains("left before it was ready")
        == (departs is some(day) and day < book.today)
    }
  }
}
