// The book that's open, which is saved in the browser, and its plan. The plan follows the book, so
// what's shown is never out of date.
import locale
import storage
import extra/undo
import widgets/toasts
import ./rules/book { Book }
import ./rules/checks { Refusal }
import ./rules/days { Day, EnteredDay, Span }
import ./rules/example { example_book }
import ./rules/moves
import ./rules/plan { Plan }
import ./rules/proposing
import ./rules/route { Id }

// `openings` counts the files and examples that were opened on the way to this book. Versions that
// differ in it are of different books, whose ids mean other things, even for the same client. A new
// client needs no count, since it starts with no shipments to compare.
type Version { book: Book, openings: Int }

var first_book = example_book(calendar_day())
var openings = 0
var undo_steps = undo.History<Version>.new(max_steps: 200)

// How each shipment was booked before the latest change.
var last_bookings = Map<Id, moves.Snapshot>()

live store =
  storage.slot("book", @first_book, from_text: checks.read_book, on.outside_change: forget())

pub live book = @store.value
pub live plan = Plan.of(@book)
pub live moved = moves.since(@last_bookings, @book, @plan)
pub live can_undo = @undo_steps.can_undo()
pub live can_redo = @undo_steps.can_redo()
pub live is_unreadable = @store.is_unreadable

// A copy of the book to make changes in.
pub fn draft() -> Book {
  var next = copy @book
  proposing.remember(edit next, @plan)
  next
}

// Makes one step that can be undone. If the book wouldn't pass its checks, this fails with the
// reason, and nothing changes.
pub fn save(next: Book) { step_to(Version { book: next, openings: @openings }) }

// Like `save`, for a change that has no form to show a refusal in.
pub fn change(make_change: fn(edit Book)) {
  var next = draft()
  make_change(edit next)
  save(next) catch refusal { tell(refusal) }
}

// Replaces the book with a file's, or with the example. That lists no moves, even if it's the same
// book and so takes no step.
pub fn open(other: Book) {
  step_to(Version { book: other, openings: @openings + 1 }) catch refusal { return tell(refusal) }
  @last_bookings.clear()
}

fn step_to(next: Version) {
  if catch_up() {
    fail Refusal { reason: "Another tab has just changed the book. Try again." }
  }

  checks.check(next.book)
  if next.book == draft() { return }
  @undo_steps.record(current())
  show(next)
}

fn tell(refusal: Refusal) {
  toasts.show("Nothing was changed. {refusal.reason}", kind: :error)
}

pub fn step_back() {
  if catch_up() { return }
  var next = current()
  if @undo_steps.undo(edit next) { show(next) }
}

pub fn step_forward() {
  if catch_up() { return }
  var next = current()
  if @undo_steps.redo(edit next) { show(next) }
}

fn current() -> Version { Version { book: @book, openings: @openings } }

fn show(next: Version) {
  // The snapshots will be read on the new planning date, so they leave out only its year.
  @last_bookings = if next.openings == @openings {
    moves.snapshots(Book { ..@book, today: next.book.today }, @plan)
  } else {
    Map()
  }

  @openings = next.openings
  @store.set(next.book)
}

// A tab that the browser has frozen isn't told what others save. Returns true if there was news.
fn catch_up() -> Bool {
  known = copy @book
  @store.read_again()
  @book != known
}

// After another tab's change, Undo would erase that tab's work.
fn forget() {
  @undo_steps.clear()
  @last_bookings.clear()
}

// Today by the device's clock, held far enough inside this century for the example's dates to fit.
pub fn calendar_day() -> EnteredDay {
  day = locale.local_date(Clock.now())?.day_number() else 0
  day.clamp(days.first_entered + 100, days.last_entered - 100)
}

pub fn shipment_name(id: Id) -> Text { @book.shipment(id)?.name else "" }

pub fn date(day: Day) -> Text { days.short(day, @book.today) }

pub fn dates(span: Span) -> Text { span.dates(@book.today) }

pub fn exact(amount: Int) -> Text { @book.currency.exact(amount) }

pub fn brief(amount: Int) -> Text { @book.currency.brief(amount) }
