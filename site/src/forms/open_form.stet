// Draws whichever dialog is open.
import ../editor
import ./date_form { DateForm }
import ./delay_form { DelayForm }

pub view OpenForm() {
  current = editor.current else return

  match current {
    :delay(id) => <DelayForm id={id}/>
    :planning_date => <DateForm/>
  }
}
