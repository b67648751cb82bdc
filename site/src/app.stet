import icons { Icon }
import widgets/dialog
import widgets/shortcuts
import widgets/tabs
import widgets/toasts
import widgets/tooltips
import ./desk
import ./editor
import ./forms/open_form { OpenForm }
import ./rules/book { new_id }
import ./rules/days
import ./rules/findings
import ./views/plan_screen { PlanScreen }
import ./views/ports_screen { PortsScreen }
import ./views/book_menu { BookMenu }
import ./views/first_steps { FirstSteps }
import ./views/shipments_screen { ShipmentsScreen }
import ./views/verdict
import ./views/vessels_screen { VesselsScreen }

table Screen | label: Str {
  plan       | "Plan"
  shipments  | "Shipments"
  vessels    | "Sailings"
  ports      | "Ports"
}

type Command = undo | redo

const commands: List<shortcuts.Command<Command>> = [
  shortcuts.Command { id: Command.undo, label: "Undo", keys: "mod+z" },
  shortcuts.Command { id: Command.redo, label: "Redo", keys: "mod+shift+z" },
]

var screen = Screen.plan
var listener = shortcuts.Listener()

fn press(key: KeyEvent) {
  match @listener.press(key, commands) else return {
    :undo => desk.step_back()
    :redo => desk.step_forward()
  }
}

view Page() {
  <div class="page" on.keydown={press(event)}>
    <Masthead/>
    <main>
      if desk.is_unreadable {
        <p class="alert warning" role="alert">
          "The book that's saved in this browser can't be read, so this is the example."
        </p>
      }
      <Toolbar/>
      <tabs.Panel id="screens">
        match @screen {
          :plan if desk.book.shipments.is_empty() => <FirstSteps/>
          :plan => <PlanScreen/>
          :shipments => <ShipmentsScreen/>
          :vessels => <VesselsScreen/>
          :ports => <PortsScreen/>
        }
      </tabs.Panel>
    </main>
    <OpenForm/>
    <dialog.ConfirmDialog/>
    <tooltips.Tooltips/>
    <toasts.ToastList/>
  </div>
}

view Toolbar() {
  live to_raise = findings.broken_ahead(desk.plan).size

  <div class="toolbar">
    <tabs.Tabs
      id="screens"
      aria-label="Screens"
      items={Screen.all}
      selected={@screen}
      on.select={@screen = value}
    >
      view label(it) { {it.label} }
    </tabs.Tabs>
    if @to_raise > 0 and @screen != :plan {
      <button class="link danger" on.click={@screen = :plan}>{verdict.headline(desk.plan)}</button>
    }
    <PlanningButtons/>
  </div>
}

view PlanningButtons() {
  <div class="row end">
    <button on.click={editor.open(:planning_date)}>
      <Icon name={icons.calendar}/>
      "Planning on {days.long(desk.book.today)}"
    </button>
    <button
      class="primary"
      disabled={desk.book.vessels.is_empty()}
      on.click={editor.open(:delay(new_id))}
    >
      <Icon name={icons.hourglass}/>
      "Add a delay"
    </button>
  </div>
}

view Masthead() {
  <header class="masthead dark">
    <Icon name={icons.ship}/>
    <hgroup><p>"Cargo Exposure Planner"</p><h1>{desk.book.client}</h1></hgroup>
    <div class="row tools">
      <button
        class="ghost icon"
        aria-label="Undo"
        data-tip="Undo"
        disabled={not desk.can_undo}
        on.click={desk.step_back()}
      >
        <Icon name={icons.undo_2}/>
      </button>
      <button
        class="ghost icon"
        aria-label="Redo"
        data-tip="Redo"
        disabled={not desk.can_redo}
        on.click={desk.step_forward()}
      >
        <Icon name={icons.redo_2}/>
      </button>
      <BookMenu/>
    </div>
  </header>
}
