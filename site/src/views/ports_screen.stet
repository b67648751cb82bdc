import fields
import extra/data_table { column }
import ../desk
import ../editor
import ../rules/book { Port, new_id }
import ../rules/findings
import ./buttons { AddButton, EntryButtons }
import ./usage { Usage }

data Row { port: Port, peak: Int, peak_with_ships: Int }
Row is fields.Fields

pub view PortsScreen() {
  live rows = desk.book.ports.map(port => Row {
    port,
    peak: findings.peak_at(desk.plan, :port(port.id)),
    peak_with_ships: findings.peak_with_ships(desk.plan, desk.book, port),
  })

  live columns = [
    column("port.name", "Port", width: 140),
    column("port.connection_days", "Connection days", width: 150),
    column("port.clearance_days", "Delivery days", width: 130),
    column("port.limit", "Limit", width: 125),
    column("peak", "Planned peak", width: 190),
    column("port.limit_with_ships", "Limit with ships", width: 150),
    column("peak_with_ships", "Peak with ships alongside", width: 210),
    data_table.actions_column("Actions", width: 88),
  ]
  live table = data_table.table(@rows, row => "{row.port.id}", @columns, is_paged: false)

  <section class="card register">
    <header>
      <p>
        "Cargo counts in a port while it waits for its "
        if desk.book.counts_at_origin { "first or " }
        "next ship, and until it's delivered."
      </p>
      <AddButton label="Add a port" on.click={editor.open(:port(new_id))}/>
    </header>
    <data_table.Table
      table={@table}
      label="Ports and their limits"
      empty="Start with the ports that this client's cargo passes through."
    >
      view cell(row, field) {
        port = row.port
        match field {
          "port.limit" => "{desk.exact(port.limit)}"
          "peak" => <Usage peak={row.peak} limit={port.limit}/>
          "port.limit_with_ships" => "{port.limit_with_ships.map(it => desk.exact(it)) else "None"}"
          "peak_with_ships" => match port.limit_with_ships {
            some(limit) => <Usage peak={row.peak_with_ships} limit={limit}/>
            none => "{desk.exact(row.peak_with_ships)}"
          }
          "actions" => <EntryButtons
            id={port.id}
            name={port.name}
            on.open={editor.open(:port(port.id))}
          />
          else => "{@table.cell_text(row, field)}"
        }
      }
    </data_table.Table>
  </section>
}
