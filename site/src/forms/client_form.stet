// Changes the client's details, or starts a book for a new one.
import ../desk
import ../editor { FormDialog }
import ../rules/book { Book }
import ../rules/money { Currency }

pub view ClientForm(is_new: Bool) {
  var client: Text = if is_new { "" } else { desk.book.client }
  var currency = desk.book.currency
  var counts_at_origin = is_new or desk.book.counts_at_origin
  var keeps_timetable = false

  fn save() {
    editor.submit(book => {
      if is_new {
        book.shipments.clear()
        book.forget_earlier_limits()
        book.today = desk.calendar_day()
        if not @keeps_timetable { book = Book { client: "", today: book.today } }
      }

      book.client = @client.trim()
      book.currency = @currency
      book.counts_at_origin = @counts_at_origin
    })
  }

  <FormDialog title={if is_new { "New client" } else { "Client and currency" }} on.save={save()}>
    <div class="fields">
      <label>"Client" <input required value={edit @client}/></label>
      <label>
        "Currency"
        <select aria-label="Currency" value={edit @currency}>
          for it in Currency.all { <option value={it.name}>{it.label}</option> }
        </select>
        <small>"Amounts aren't converted."</small>
      </label>
    </div>
    <label>
      <input type="checkbox" checked={edit @counts_at_origin}/>
      "Count cargo at its origin"
    </label>
    if is_new {
      <label>
        <input type="checkbox" checked={edit @keeps_timetable}/>
        "Keep the ports, sailings, delays and limits"
      </label>
      <p class="alert warning">
        "This replaces the book for {desk.book.client}. To keep that, save it to a file first."
      </p>
    }
  </FormDialog>
}
