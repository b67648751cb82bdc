// Draws whichever dialog is open.
import ../editor
import ./booking_sheet { BookingSheet }
import ./date_form { DateForm }
import ./delay_form { DelayForm }
import ./port_form { PortForm }
import ./vessel_form { VesselForm }
import ./client_form { ClientForm }
import ./shipment_form { ShipmentForm }
import ./paste_form { PasteForm }

pub view OpenForm() {
  current = editor.current else return

  match current {
    :booking(id) => <BookingSheet id={id}/>
    :delay(id) => <DelayForm id={id}/>
    :port(id) => <PortForm id={id}/>
    :vessel(id) => <VesselForm id={id}/>
    :shipment(id) => <ShipmentForm id={id}/>
    :pasted_shipments => <PasteForm/>
    :planning_date => <DateForm/>
    :client => <ClientForm is_new={false}/>
    :new_client => <ClientForm is_new={true}/>
  }
}
