// Moves the planning date, and pins the cargo that will have sailed by then.
import time { Date }
import ../desk
import ../editor { FormDialog }
import ../rules/days { EnteredDay }
import ../rules/planning_date
import ../rules/proposal { Proposal }

pub view DateForm() {
  var date: Date? = days.to_date(desk.book.today)
  var pins_sailed = true
  live day = days.from_date(try @date)
  live sailed = names_sailing_before(@day)
  live unpinned = unpinned_by_move(@day, @pins_sailed)

  fn save() {
    editor.submit(book => {
      planning_date.move_to(edit book, desk.plan, editor.entered_day(@date), @pins_sailed)
    })
  }

  <FormDialog title="Move the planning date" accept="Replan" on.save={save()}>
    <div class="fields">
      <label>"Planning date" <input type="date" required value={edit @date}/></label>
      <button type="button" on.click={@date = days.to_date(desk.calendar_day())}>
        "Use today"
      </button>
    </div>
    <small class="muted">"Only pinned cargo can be on a ship that left before this date."</small>
    if not @sailed.is_empty() {
      <label>
        <input type="checkbox" checked={edit @pins_sailed}/>
        "Pin the cargo that has sailed as proposed"
      </label>
      <p class="preview">{@sailed.join(", ")}</p>
    }
    if not @unpinned.is_empty() { <PinsLost proposals={@unpinned}/> }
  </FormDialog>
}

view PinsLost(proposals: [Proposal]) {
  <div class="alert warning" role="status">
    <div>
      "This unpins cargo from a ship that it's shown as missing, and from any after it. "
      "Pin it again if it caught the ship."
      <ul>
        for it in proposals key it.shipment.id {
          missed = it.missed else panic("only a missed pin is removed")
          <li>
            "{it.shipment.name}, from {desk.book.vessel_name(missed.vessel)} "
            "at {desk.book.port_name(missed.from)}"
          </li>
        }
      </ul>
    </div>
  </div>
}

fn names_sailing_before(day: EnteredDay?) -> List<Text> {
  planning_date.sailing_before(desk.plan, day else return []).map(it => it.shipment.name)
}

fn unpinned_by_move(day: EnteredDay?, pins_sailed: Bool) -> List<Proposal> {
  planning_date.unpinned_by_move(desk.book, desk.plan, day else return [], pins_sailed)
}
