// A vessel, its limit and its timetable.
import icons { Icon }
import time { Date }
import ../desk
import ../editor { AmountField, CorrectionNote, FormDialog }
import ../rules/book { Call, Vessel, new_id }
import ../rules/checks { needed }
import ../rules/days
import ../rules/route { Id }
import ../views/buttons { RemoveButton }

// A call as it's being typed. It keeps its id, which is what pins and delays refer to.
data CallRow { id: Id = new_id, port: Id? = none, arrives: Date? = none, departs: Date? = none }

fn CallRow.of(call: Call) -> CallRow {
  (arrives, departs) = (days.to_date(call.arrives), days.to_date(call.departs))
  CallRow { id: call.id, port: call.port, arrives, departs }
}

fn CallRow.entered(self) -> Call {
  Call {
    id: @id,
    port: needed(@port, "Choose a port for every call."),
    arrives: editor.entered_day(if @arrives is none { @departs } else { @arrives }),
    departs: editor.entered_day(if @departs is none { @arrives } else { @departs }),
  }
}

pub view VesselForm(id: Id) {
  live saved = desk.book.vessel(id)
  var name = @saved?.name else ""
  var limit = @saved?.limit.with_commas() else ""
  var rows: List<CallRow> = @saved?.calls.map(CallRow.of) else [CallRow {}, CallRow {}]

  fn entered() -> Vessel {
    calls = @rows.map(row => row.entered())
    Vessel { id, name: @name.trim(), limit: editor.entered_amount(@limit), calls }
  }

  <FormDialog
    title={if id == new_id { "New vessel" } else { "Edit the vessel" }}
    on.save={editor.submit(book => book.put_vessel(entered()))}
  >
    <div class="fields">
      <label>"Name" <input required value={edit @name}/></label>
      <AmountField label="Most value aboard" text={edit @limit}/>
    </div>
    if id != new_id { <CorrectionNote/> }
    <div class="calls">
      <div class="call" aria-hidden="true"><b>"Calls at"</b><b>"Arrives"</b><b>"Departs"</b></div>
      for i in 0..@rows.size {
        <CallFields
          number={i + 1}
          row={edit @rows[i]}
          on.add={@rows.insert(i + 1, CallRow {})}
          on.remove={if @rows.size > 1 { _ = @rows.remove(i) }}
        />
      }
    </div>
    <small class="muted">
      "Give the timetabled dates, without delays. One date is enough for a call that lasts a day."
    </small>
  </FormDialog>
}

view CallFields(number: Int, edit row: CallRow, on.add, on.remove) {
  <div class="call">
    <select aria-label="Port of call {number}" value={edit @row.port}>
      <option value="">"Choose a port"</option>
      for port in desk.book.ports { <option value={port.id}>{port.name}</option> }
    </select>
    <input type="date" aria-label="Arrival {number}" value={edit @row.arrives}/>
    <input type="date" aria-label="Departure {number}" value={edit @row.departs}/>
    <div class="entry-buttons">
      <button
        type="button"
        class="ghost icon small"
        aria-label="Add a call after call {number}"
        data-tip="Add a call below"
        on.click={on.add()}
      >
        <Icon name={icons.plus}/>
      </button>
      <RemoveButton name="call {number}" on.remove={on.remove()}/>
    </div>
  </div>
}
