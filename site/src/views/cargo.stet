// How a shipment looks wherever it's mentioned. Pointing at its name, or tabbing to it, picks it
// out in every chart.
import icons { Icon }
import ../desk
import ../editor
import ../rules/proposal { Outlook }
import ../rules/route { Id }

const colors = 12

var spotlight: Id? = none

pub fn color(shipment: Id) -> HtmlName {
  position = desk.book.shipments.find_where(it => it.id == shipment) else 0
  "cargo-{position % colors}"
}

pub fn is_dimmed(shipment: Id) -> Bool { @spotlight is some(lit) and lit != shipment }

// This listens for Tab and not for the focus, which also comes back here when a booking is closed.
pub view CargoName(shipment: Id, is_pinned: Bool = false) {
  <button
    on.click={editor.open(:booking(shipment))}
    class="plain cargo-name {color(shipment)}"
    on.pointerenter={@spotlight = shipment}
    on.pointerleave={@spotlight = none}
    on.keyup={if event.key == "Tab" { @spotlight = shipment }}
    on.blur={if @spotlight == shipment { @spotlight = none }}
  >
    {desk.shipment_name(shipment)}
    if is_pinned {
      <span role="img" aria-label="Pinned"><Icon name={icons.pin}/></span>
    }
  </button>
}

// A name that's removed from under the pointer never hears the pointer leave.
task clear_spotlight {
  restart on desk.book

  @spotlight = none
}

pub view OutlookBadge(outlook: Outlook) {
  tone: Literal = match outlook {
    :on_time => "success"
    :late(_) => "warning"
    :stranded | :unbooked => "danger"
  }

  <span class="badge {tone}">{outlook.label()}</span>
}
