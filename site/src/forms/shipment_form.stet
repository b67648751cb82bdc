import time { Date }
import ../desk
import ../editor { AmountField, FormDialog }
import ../rules/book { Shipment, new_id }
import ../rules/checks { needed }
import ../rules/days
import ../rules/route { Id }

pub view ShipmentForm(id: Id) {
  live saved = desk.book.shipment(id)
  var name = @saved?.name else ""
  var insured = @saved?.value.with_commas() else ""
  var origin: Id? = @saved?.origin
  var destination: Id? = @saved?.destination
  var ready: Date? = days.to_date(@saved?.ready else desk.book.today)
  var due: Date? = @saved.map(it => days.to_date(it.due))

  fn entered() -> Shipment {
    Shipment {
      id,
      name: @name.trim(),
      value: editor.entered_amount(@insured),
      origin: needed(@origin, "Choose the port that it leaves from."),
      destination: needed(@destination, "Choose the port that it goes to."),
      ready: editor.entered_day(@ready),
      due: editor.entered_day(@due),
      pins: @saved?.pins else [],
    }
  }

  <FormDialog
    title={if id == new_id { "New shipment" } else { "Edit the shipment" }}
    on.save={editor.submit(book => book.put_shipment(entered()))}
  >
    <div class="fields">
      <label>"Name" <input required value={edit @name}/></label>
      <AmountField label="Insured value" text={edit @insured}/>
      <PortField label="Origin" port={edit @origin}/>
      <PortField label="Destination" port={edit @destination}/>
      <label>"Ready to sail" <input type="date" required value={edit @ready}/></label>
      <label>"Deliver by" <input type="date" required value={edit @due}/></label>
    </div>
  </FormDialog>
}

view PortField(label: Str, edit port: Id?) {
  <label>
    {label}
    <select value={edit @port}>
      <option value="">"Choose a port"</option>
      for it in desk.book.ports { <option value={it.id}>{it.name}</option> }
    </select>
  </label>
}
