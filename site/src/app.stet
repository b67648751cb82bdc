import icons { Icon }
import widgets/tooltips
import ./desk
import ./views/plan_screen { PlanScreen }

view Page() {
  <div class="page">
    <header class="masthead dark">
      <Icon name={icons.ship}/>
      <hgroup><p>"Cargo Exposure Planner"</p><h1>{desk.book.client}</h1></hgroup>
    </header>
    <main><PlanScreen/></main>
    <tooltips.Tooltips/>
  </div>
}
