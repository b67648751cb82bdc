import fields
import extra/data_table { column }
import ../desk
import ../editor
import ../rules/book { Vessel, new_id }
import ../rules/days { Span }
import ../rules/findings
import ../rules/timetable
import ./buttons { AddButton, EntryButtons }
import ./usage { Usage }

data Row { vessel: Vessel, peak: Int }
Row is fields.Fields

pub view VesselsScreen() {
  live rows = desk.book.vessels.map(it => Row {
    vessel: it,
    peak: findings.peak_at(desk.plan, :vessel(it.id)),
  })

  live columns = [
    column("vessel.name", "Ship", width: 180),
    column("voyage", "Voyage", width: 560, cell_class: "wrap", has_data: false),
    column("vessel.limit", "Limit", width: 140),
    column("peak", "Planned peak", width: 220),
    data_table.actions_column("Actions", width: 88),
  ]
  live table = data_table.table(@rows, row => "{row.vessel.id}", @columns, is_paged: false)

  <section class="card register">
    <header>
      <p>
        "Cargo can sail from any call to any later one, and change ships wherever two voyages meet."
      </p>
      <AddButton
        label="Add a vessel"
        disabled={desk.book.ports.size < 2}
        on.click={editor.open(:vessel(new_id))}
      />
    </header>
    <data_table.Table
      table={@table}
      label="Vessels and their voyages"
      empty="Once you have two ports, add the vessels that sail between them."
    >
      view cell(row, field) {
        vessel = row.vessel
        match field {
          "voyage" => <Voyage vessel={vessel}/>
          "vessel.limit" => "{desk.exact(vessel.limit)}"
          "peak" => <Usage peak={row.peak} limit={vessel.limit}/>
          "actions" => <EntryButtons
            id={vessel.id}
            name={vessel.name}
            on.open={editor.open(:vessel(vessel.id))}
          />
          else => "{vessel.name}"
        }
      }
    </data_table.Table>
  </section>
}

view Voyage(vessel: Vessel) {
  <ol class="voyage">
    for visit in timetable.visits(vessel, desk.book.delays) key visit.call.id {
      behind = visit.departs - visit.call.departs
      <li>
        {desk.book.port_name(visit.call.port)}
        <small class={if behind > 0 { "warning" } else { "muted" }}>
          {desk.dates(Span { from: visit.arrives, until: visit.departs + 1 })}
          if behind > 0 { ", {days.count(behind)} late" }
        </small>
      </li>
    }
  </ol>
}
