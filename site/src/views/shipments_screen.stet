import fields
import extra/data_table { column }
import ../desk
import ../editor
import ../rules/book { Book, new_id }
import ../rules/days { Day }
import ../rules/proposal { Proposal }
import ../rules/route { Id }
import ../rules/wording
import ./buttons { AddButton, EntryButtons }
import ./cargo { CargoName, OutlookBadge }

data Row { id: Id, name: Text, value: Int, from: Text, to: Text, booking: Text, due: Day }
Row is fields.Fields

fn Row.of(book: Book, proposal: Proposal) -> Row {
  shipment = proposal.shipment
  Row {
    id: shipment.id,
    name: shipment.name,
    value: shipment.value,
    from: book.port_name(shipment.origin),
    to: book.port_name(shipment.destination),
    booking: wording.itinerary(book, proposal.booking),
    due: shipment.due,
  }
}

pub view ShipmentsScreen() {
  live rows = desk.plan.proposals.map(it => Row.of(desk.book, it))
  live columns = [
    column("name", "Shipment", width: 180),
    column("value", "Value", width: 140),
    column("from", "From", width: 170, cell_class: "wrap"),
    column("to", "To", width: 130, cell_class: "wrap"),
    column("booking", "Proposed booking", width: 240, cell_class: "wrap"),
    column("due", "Due", width: 110, searchable: false),
    column("outlook", "Outlook", width: 130, has_data: false),
    data_table.actions_column("Actions", width: 88),
  ]
  live table = data_table.table(@rows, row => "{row.id}", @columns, is_paged: false)
  live lacks_ports = desk.book.ports.size < 2

  <section class="card register">
    <header>
      <p>
        "{@rows.size.with_noun("shipment", "shipments")}, "
        "insured for {desk.exact(@rows.sum(it => it.value))} in all."
      </p>
      <data_table.Search table={@table} label="Search shipments"/>
      <button disabled={@lacks_ports} on.click={editor.open(:pasted_shipments)}>
        "Paste rows"
      </button>
      <AddButton
        label="Add a shipment"
        disabled={@lacks_ports}
        on.click={editor.open(:shipment(new_id))}
      />
    </header>
    <data_table.Table
      table={@table}
      label="The client's shipments"
      empty="Once you have two ports, add the client's shipments."
    >
      view cell(row, field) {
        match field {
          "name" => <CargoName shipment={row.id} is_pinned={is_pinned(row.id)}/>
          "value" => "{desk.exact(row.value)}"
          "due" => "{desk.date(row.due)}"
          "outlook" => if desk.plan.proposal(row.id) is some(it) {
            <OutlookBadge outlook={it.outlook()}/>
          }
          "actions" => <EntryButtons
            id={row.id}
            name={row.name}
            on.open={editor.open(:shipment(row.id))}
          />
          else => "{@table.cell_text(row, field)}"
        }
      }
    </data_table.Table>
  </section>
}

fn is_pinned(shipment: Id) -> Bool { desk.book.shipment(shipment)?.pins.is_empty() == false }
