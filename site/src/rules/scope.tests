import ./fixtures { million }
import ./generators { Extras, disrupted_book }
import ./plan { Plan }
import ./proposing

test "a second limit moves no cargo, so the same bookings give each place the same figures" (
  seed: u16,
  origins: Bool,
) {
  var book = disrupted_book(seed, :limits, extras: Extras { origins })
  before = Plan.of(book)
  proposing.remember(edit book, before)
  for edit port in book.ports { port.limit_with_ships = 10_000 * million }
  expect Plan.of(book).exposures[..before.exposures.size] == before.exposures
}
