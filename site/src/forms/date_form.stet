// Moves the planning date, and pins the cargo that will have sailed by then.
import time { Date }
import ../desk
import ../editor { FormDialog }
import ../rules/days

pub view DateForm() {
  var date: Date? = days.to_date(desk.book.today)
  var pins_sailed = true
  live sailed = names_sailing_before(@date)

  fn save() {
    editor.submit(book => desk.plan.move_date(edit book, editor.entered_day(@date), @pins_sailed))
  }

  <FormDialog title="Move the planning date" accept="Replan" on.save={save()}>
    <div class="fields">
      <label>"Planning date" <input type="date" required value={edit @date}/></label>
      <button type="button" on.click={@date = days.to_date(desk.calendar_day())}>
        "Use today"
      </button>
    </div>
    <small class="muted">"Only pinned cargo can be on a ship that left before this date."</small>
    if not @sailed.is_empty() {
      <label>
        <input type="checkbox" checked={edit @pins_sailed}/>
        "Pin the cargo that has sailed as proposed"
      </label>
      <p class="preview">{@sailed.join(", ")}</p>
    }
  </FormDialog>
}

fn names_sailing_before(date: Date?) -> List<Text> {
  day = days.from_date(date else return []) else return []
  desk.plan.sailing_before(day).map(it => it.shipment.name)
}
