// How a shipment looks wherever it's mentioned.
import ../rules/route { Id }

const colors = 12

pub fn color(shipment: Id) -> HtmlName { "cargo-{shipment % colors}" }
