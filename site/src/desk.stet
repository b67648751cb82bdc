// The book that's open, which is saved in the browser, and its plan.
import locale
import storage
import ./rules/checks
import ./rules/days { EnteredDay }
import ./rules/example { example_book }
import ./rules/plan { Plan }
import ./rules/route { Id }

var first_book = example_book(calendar_day())

live store = storage.slot("book", @first_book, from_text: checks.read_book)

pub live book = @store.value
pub live plan = Plan.of(@book)

// Today by the device's clock, held far enough inside this century for the example's dates to fit.
pub fn calendar_day() -> EnteredDay {
  day = locale.local_date(Clock.now())?.day_number() else 0
  day.clamp(days.first_entered + 100, days.last_entered - 100)
}

pub fn shipment_name(id: Id) -> Text { @book.shipment(id)?.name else "" }

pub fn exact(amount: Int) -> Text { @book.currency.exact(amount) }

pub fn brief(amount: Int) -> Text { @book.currency.brief(amount) }
