import widgets/toasts
import widgets/tooltips
import ./ui/mating_grid { MatingGrid }

view Page() {
  <div>
    <header class="masthead">
      <div>
        <img src="/buffalo.svg" alt="" width="40" height="40"/>
        <h1>"Buffalo Herd Mating Grid"</h1>
      </div>
    </header>
    <main><MatingGrid/></main>
    <toasts.ToastList/>
    <tooltips.Tooltips/>
  </div>
}
