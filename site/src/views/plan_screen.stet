// The main screen, which has the charts beside what they add up to.
import ../desk
import ../rules/book { Priority }
import ../editor
import ../rules/days
import ../rules/wording
import ./cargo { CargoName }
import ./delays { Delays }
import ./timeline { Timeline }
import ./verdict { EarlierBreaches, Verdict }

pub view PlanScreen() {
  <div class="plan">
    <div class="findings">
      <OldDate/><Delays/><Verdict/><EarlierBreaches/><PriorityChoice/><Troubles/><Moves/>
    </div>
    <Timeline/>
  </div>
}

// The planning date never moves by itself, since she has to say which cargo has sailed.
view OldDate() {
  var calendar_day = desk.calendar_day()

  if desk.book.today >= @calendar_day { return }
  <section class="card stack old-date">
    <span class="warning">
      "The planning date was {days.count(@calendar_day - desk.book.today)} ago, "
      "so some of these ships may have left."
    </span>
    <button on.click={editor.open(:planning_date)}>"Move the date"</button>
  </section>
}

view Troubles() {
  live troubled = desk.plan.proposals.filter(it => not wording.troubles(desk.book, it).is_empty())

  if @troubled.is_empty() { return }
  <section class="card troubles">
    <h2>"Shipments to watch"</h2>
    <ul class="notes">
      for it in @troubled key it.shipment.id {
        <li>
          <CargoName shipment={it.shipment.id}/>
          <p>{wording.troubles(desk.book, it)}</p>
        </li>
      }
    </ul>
  </section>
}

view PriorityChoice() {
  <section class="card priority">
    <small class="muted">"When a plan can't keep to both due dates and limits"</small>
    <div class="segmented" role="group" aria-label="Priority">
      for priority in Priority.all {
        <button
          aria-pressed={priority == desk.book.priority}
          on.click={desk.change(book => book.priority = priority)}
        >
          {priority.label}
        </button>
      }
    </div>
  </section>
}

view Moves() {
  if desk.moved.is_empty() { return }
  <section class="card changes">
    <h2>"Moved by your last change"</h2>
    <ul class="notes">
      for move in desk.moved {
        <li>
          <CargoName shipment={move.shipment}/>
          <p class="now">"Now: {move.now}."</p>
          <p>"Was: {move.was}."</p>
        </li>
      }
    </ul>
  </section>
}
