// The main screen, which has the charts beside what they add up to.
import ../desk
import ./cargo { CargoName }
import ./timeline { Timeline }
import ./verdict { Verdict }
import ../rules/wording

pub view PlanScreen() {
  <div class="plan">
    <div class="findings"><Verdict/><Troubles/></div>
    <Timeline/>
  </div>
}

view Troubles() {
  live troubled = desk.plan.proposals.filter(it => not wording.troubles(desk.book, it).is_empty())

  if @troubled.is_empty() { return }
  <section class="card troubles">
    <h2>"Shipments to watch"</h2>
    <ul class="notes">
      for it in @troubled key it.shipment.id {
        <li>
          <CargoName shipment={it.shipment.id}/>
          <p>{wording.troubles(desk.book, it)}</p>
        </li>
      }
    </ul>
  </section>
}
