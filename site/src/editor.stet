// Which dialog is open, and what all the forms have in common.
import time { Date }
import widgets/dialog
import ./desk
import ./rules/book { Book, Shipment }
import ./rules/checks { Refusal, needed }
import ./rules/days { EnteredDay }
import ./rules/money { Amount }
import ./rules/route { Id }

// An id here is that of the entry to change, or else `new_id`.
pub type Editor =
  | booking(Id)
  | delay(Id)
  | port(Id)
  | vessel(Id)
  | shipment(Id)
  | pasted_shipments
  | planning_date
  | client
  | new_client

pub var current: Editor? = none

var problem = ""

// The book that the form was filled in from, since another tab can change it meanwhile.
var opened_on: Book? = none

pub fn open(editor: Editor) {
  @current = editor
  @problem = ""
  @opened_on = desk.book
}

pub fn close() { @current = none }

// Whether the fields that this form saves are the same in both books.
fn Editor.shows_the_same(self, was: Book, now: Book) -> Bool {
  match self {
    :delay(id) => was.delay(id) == now.delay(id)
    :port(id) => was.port(id) == now.port(id)
    :vessel(id) => was.vessel(id) == now.vessel(id)
    :shipment(id) => without_pins(was, id) == without_pins(now, id)
    :planning_date => was.today == now.today
    :client => was.currency == now.currency and was.counts_at_origin == now.counts_at_origin
    :booking(_) | :pasted_shipments | :new_client => true
  }
}

fn without_pins(book: Book, id: Id) -> Shipment? { Shipment { ..try book.shipment(id), pins: [] } }

fn check_not_stale() {
  (some(editor), some(was)) = (@current, @opened_on) else panic("only an open form is saved")
  if desk.book.client != was.client {
    fail Refusal { reason: "Another tab has changed the client. Cancel this, and start again." }
  }

  if not editor.shows_the_same(was, desk.book) {
    fail Refusal {
      reason: "Another tab has changed this since you opened it. Cancel, and start again.",
    }
  }
}

// Saves the change and closes the dialog, or else leaves the form as it is and says what's wrong.
pub fn submit(make_change: fn(edit Book) fails Refusal) {
  var next = desk.draft()
  {
    check_not_stale()
    make_change(edit next)
    desk.save(next)
    close()
  } catch refusal {
    @problem = refusal.reason
  }
}

pub fn entered_day(date: Date?) -> EnteredDay {
  day = days.from_date(needed(date, "Fill in every date."))
  needed(day, "Dates have to be in the years 2000 to 2099.")
}

// A click outside doesn't close this, so that a half-filled form isn't lost to a slip.
pub view FormDialog(title: Str, accept: Str = "Save", on.save, children: view()) {
  <dialog.AlertDialog class="editor" aria-label={title} on.close={close()}>
    <form on.submit={on.save()}>
      <h2>{title}</h2>
      children()
      if not @problem.is_empty() { <p class="alert danger" role="alert">{@problem}</p> }
      <footer>
        <button type="button" on.click={close()}>"Cancel"</button>
        <button class="primary">{accept}</button>
      </footer>
    </form>
  </dialog.AlertDialog>
}

// Says how the text is being read, since a slip of one zero matters here.
pub view AmountField(label: Str, edit text: Text, is_optional: Bool = false) {
  <label>
    {label}
    <input aria-label={label} required={not is_optional} autocomplete="off" value={edit @text}/>
    <small>
      match desk.book.currency.read_amount(@text) {
        some(amount) => "Read as {desk.exact(amount)}"
        none if is_optional and @text.is_blank() => "Leave blank for no limit"
        none => "Such as 4.5m, 750k or 1,250,000"
      }
    </small>
  </label>
}

pub view CorrectionNote() {
  <small class="muted">
    "Typing a different limit is a correction, which applies to every day, past ones too. "
    "A raise made by its button on the plan applies from the planning date."
  </small>
}

pub fn entered_amount(text: Str) -> Amount {
  reason = "Enter a whole amount of up to 10,000m, such as 4.5m, 750k or 1,250,000."
  needed(desk.book.currency.read_amount(text), reason)
}
