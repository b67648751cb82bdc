import ../desk
import ../editor { AmountField, CorrectionNote, FormDialog }
import ../rules/book { Port, new_id }
import ../rules/checks { needed }
import ../rules/route { ClearanceDays, ConnectionDays, Id }

pub view PortForm(id: Id) {
  live saved = desk.book.port(id)
  var name = @saved?.name else ""
  var limit = @saved?.limit.with_commas() else ""
  var limit_with_ships = @saved?.limit_with_ships?.with_commas() else ""
  var connection: ConnectionDays? = @saved?.connection_days else 2
  var clearance: ClearanceDays? = @saved?.clearance_days else 2

  fn entered() -> Port {
    Port {
      id,
      name: @name.trim(),
      limit: editor.entered_amount(@limit),
      limit_with_ships: if @limit_with_ships.is_blank() {
        none
      } else {
        editor.entered_amount(@limit_with_ships)
      },
      connection_days: needed(@connection, "Enter the days needed to change ships."),
      clearance_days: needed(@clearance, "Enter the days needed to deliver."),
    }
  }

  <FormDialog
    title={if id == new_id { "New port" } else { "Edit the port" }}
    on.save={editor.submit(book => book.put_port(entered()))}
  >
    <label>"Name" <input required value={edit @name}/></label>
    <div class="fields">
      <AmountField label="Most value in port" text={edit @limit}/>
      <AmountField
        label="Most value with ships alongside"
        text={edit @limit_with_ships}
        is_optional={true}
      />
      <label>
        "Days to change ships" <input type="number" min="1" required value={edit @connection}/>
      </label>
      <label>
        "Days from landing to delivery"
        <input type="number" min="0" required value={edit @clearance}/>
      </label>
    </div>
    if id != new_id { <CorrectionNote/> }
  </FormDialog>
}
