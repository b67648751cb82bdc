// The book that's open, which is saved in the browser, and its plan. The plan follows the book, so
// what's shown is never out of date.
import locale
import storage
import extra/undo
import widgets/toasts
import ./rules/book { Book }
import ./rules/checks { Refusal }
import ./rules/days { Day, EnteredDay, Span }
import ./rules/example { example_book }
import ./rules/plan { Plan }
import ./rules/proposing
import ./rules/route { Id }
import ./rules/wording

// `openings` counts the files and examples that were opened on the way to this book. Versions that
// differ in it are of different books, whose ids mean other things, even for the same client. A new
// client needs no count, since it starts with no shipments to compare.
type Version { book: Book, openings: Int }

var first_book = example_book(calendar_day())
var openings = 0
var history = undo.History<Version>.new(max_steps: 200)

// How each shipment was booked before the latest change.
var earlier = Map<Id, wording.Summary>()

live store =
  storage.slot("book", @first_book, from_text: checks.read_book, on.outside_change: forget())

pub live book = @store.value
pub live plan = Plan.of(@book)
pub live changes = wording.changes(@earlier, @book, @plan)
pub live can_undo = @history.can_undo()
pub live can_redo = @history.can_redo()
pub live is_unreadable = @store.is_unreadable

// A copy of the book to make changes in.
pub fn draft() -> Book {
  var next = copy @book
  proposing.remember(edit next, @plan)
  next
}

// Makes one step that can be undone. If the book wouldn't pass its checks, this fails with the
// reason, and nothing changes.
pub fn save(next: Book, is_other_book: Bool = false) {
  if catch_up() {
    fail Refusal { reason: "Another tab has just changed the book. Try again." }
  }

  checks.check(next)
  if next != draft() {
    @history.record(current())
    show(Version { book: next, openings: @openings + if is_other_book { 1 } else { 0 } })
  } else if is_other_book {
    @earlier.clear()
  }
}

// Like `save`, for a change that has no form to show a refusal in.
pub fn change(make_change: fn(edit Book)) {
  var next = draft()
  make_change(edit next)
  save_or_tell(next, is_other_book: false)
}

// Replaces the book with a file's, or with the example.
pub fn open(other: Book) { save_or_tell(other, is_other_book: true) }

fn save_or_tell(next: Book, is_other_book: Bool) {
  save(next, is_other_book: is_other_book) catch refusal {
    toasts.show("Nothing was changed. {refusal.reason}", kind: :error)
  }
}

pub fn step_back() {
  if catch_up() { return }
  var next = current()
  if @history.undo(edit next) { show(next) }
}

pub fn step_forward() {
  if catch_up() { return }
  var next = current()
  if @history.redo(edit next) { show(next) }
}

fn current() -> Version { Version { book: @book, openings: @openings } }

fn show(next: Version) {
  // The summaries will be read on the new planning date, so they leave out only its year.
  @earlier = if next.openings == @openings {
    wording.summaries(Book { ..@book, today: next.book.today }, @plan)
  } else {
    Map()
  }

  @openings = next.openings
  @store.set(next.book)
}

// A tab that the browser has frozen isn't told what others save. Returns true if there was news.
fn catch_up() -> Bool {
  known = copy @book
  @store.read_again()
  @book != known
}

// After another tab's change, Undo would erase that tab's work.
fn forget() {
  @history.clear()
  @earlier.clear()
}

// Today by the device's clock, held far enough inside this century for the example's dates to fit.
pub fn calendar_day() -> EnteredDay {
  day = locale.local_date(Clock.now())?.day_number() else 0
  day.clamp(days.first_entered + 100, days.last_entered - 100)
}

pub fn shipment_name(id: Id) -> Text { @book.shipment(id)?.name else "" }

pub fn date(day: Day) -> Text { days.short(day, @book.today) }

pub fn dates(span: Span) -> Text { span.dates(@book.today) }

pub fn exact(amount: Int) -> Text { @book.currency.exact(amount) }

pub fn brief(amount: Int) -> Text { @book.currency.brief(amount) }
