// Adds or changes a delay, and shows what it would do before it's saved.
import ../desk
import ../editor { FormDialog }
import ../rules/book { Book, Delay, DelayDays, new_id }
import ../rules/checks { needed }
import ../rules/findings
import ../rules/plan { Plan }
import ../rules/route { Id }
import ../rules/timetable { Movement }
import ../views/verdict

pub view DelayForm(id: Id) {
  live saved = desk.book.delay(id)
  var vessel = first_vessel(@saved)
  live movements = movements_without(id, @vessel)
  var chosen = first_movement(@movements, @saved)
  var length: DelayDays? = @saved?.days else 3
  live delay = delay_to(@movements.get(@chosen), id, @length)
  live preview = plan_with(desk.draft(), @delay)

  fn save() {
    editor.submit(book => book.put_delay(needed(@delay, "Say what's late, and by how many days.")))
  }

  <FormDialog
    title={if id == new_id { "New delay" } else { "Change the delay" }}
    accept="Replan"
    on.save={save()}
  >
    <label>
      "Vessel"
      <select value={edit @vessel} on.change={@chosen = first_movement(@movements, none)}>
        for it in desk.book.vessels { <option value={it.id}>{it.name}</option> }
      </select>
    </label>
    <div class="fields">
      <label>
        "What's late"
        <select value={edit @chosen}>
          for i, it in @movements key i {
            <option value={i}>
              "{it.stage.label} {desk.book.port_name(it.call.port)}, {desk.date(it.day)}"
            </option>
          }
        </select>
      </label>
      <label>"Days late" <input type="number" min="1" required value={edit @length}/></label>
    </div>
    <small class="muted">"The rest of the voyage slips by the same number of days."</small>
    if @preview is some(plan) { <Preview plan={plan}/> }
  </FormDialog>
}

view Preview(plan: Plan) {
  to_raise = findings.broken_ahead(plan)
  behind = plan.proposals.count(it => it.outlook() != :on_time)

  <div class="preview" class.broken={not to_raise.is_empty()} role="status">
    <strong>"With this delay: {verdict.headline(plan).lower_ascii()}"</strong>
    <verdict.LeftOut plan={plan}/>
    for it in to_raise key it.limit.list_key() {
      <p>"{it.limit.name}, by {desk.exact(it.raise())}"</p>
    }
    if behind > 0 {
      <p>"{behind.with_noun("shipment", "shipments")} won't be on time"</p>
    }
  </div>
}

// A new delay starts on the vessel that has the most aboard today.
fn first_vessel(saved: read Delay?) -> Id {
  if saved is some(delay) { return desk.book.vessel_making(delay.call)?.id else new_id }
  vessels = desk.plan.exposures.filter(it => it.limit.scope is :vessel(_))
  vessels.min_by(it => -it.on(desk.book.today).value)?.limit.scope.id() else new_id
}

// A new delay starts at the next thing that the vessel is to do.
fn first_movement(movements: [Movement], saved: read Delay?) -> Int {
  movements.find_where(it => match saved {
    some(delay) => it.call.id == delay.call and it.stage == delay.stage
    none => it.day >= desk.book.today
  }) else 0
}

// The dates that are offered leave out the delay that's being changed.
fn movements_without(delay: Id, vessel: Id) -> List<Movement> {
  others = desk.book.delays.filter(it => it.id != delay)
  timetable.movements(desk.book.vessel(vessel) else return [], others)
}

fn delay_to(movement: read Movement?, id: Id, length: DelayDays?) -> Delay? {
  late = try movement
  Delay { id, call: late.call.id, stage: late.stage, days: try length }
}

fn plan_with(take book: Book, delay: Delay?) -> Plan? {
  book.put_delay(try delay)
  checks.check(book) catch _ { return none }
  Plan.of(book)
}
