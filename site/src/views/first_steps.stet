// Stands in for the plan until there's a shipment to plan.
import ../desk
import ../editor { Editor }
import ../rules/book { new_id }
import ./buttons { AddButton }

pub view FirstSteps() {
  lacks_ports = desk.book.ports.size < 2

  <section class="card first-steps">
    <h2>"Three things make a plan"</h2>
    <ol>
      <Step noun="port" count={desk.book.ports.size} opens={:port(new_id)} is_early={false}>
        "At least two ports, with the most that you'll have in each."
      </Step>
      <Step
        noun="vessel"
        count={desk.book.vessels.size}
        opens={:vessel(new_id)}
        is_early={lacks_ports}
      >
        "The vessels between them, with their dates and limits."
      </Step>
      <Step noun="shipment" count={0} opens={:shipment(new_id)} is_early={lacks_ports}>
        "The client's shipments, with their insured values."
      </Step>
    </ol>
  </section>
}

view Step(noun: Str, count: Int, opens: Editor, is_early: Bool, children: view()) {
  <li>
    <div>children() <small class="muted">"{count.with_noun(noun, "{noun}s")} so far"</small></div>
    <AddButton label="Add a {noun}" disabled={is_early} on.click={editor.open(opens)}/>
  </li>
}
