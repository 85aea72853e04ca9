import widgets/dialog
import widgets/tabs
import widgets/toasts
import widgets/tooltips
import ./ui/bloodlines_screen { BloodlinesScreen }
import ./ui/doubles_notice { DoublesNotice }
import ./ui/file_menu { ExampleNotice, FileMenu }
import ./ui/herd_table { HerdTable }
import ./ui/mating_grid { MatingGrid }
import ./ui/navigation { Screen }
import ./ui/plan_screen { PlanScreen }
import ./ui/undo_buttons { UndoButtons }

view Page() {
  <div on.keydown={undo_buttons.hear_key(event)}>
    <header class="masthead">
      <div>
        <img src="/buffalo.svg" alt="" width="40" height="40"/>
        <h1>"Buffalo Herd Mating Grid"</h1>
        <UndoButtons/>
        <FileMenu/>
      </div>
    </header>
    <main>
      <tabs.Tabs
        id="screens"
        aria-label="Screens"
        items={Screen.all}
        selected={navigation.screen}
        on.select={navigation.go_to(value)}
      >
        view label(screen) { {screen.label} }
      </tabs.Tabs>
      <ExampleNotice/>
      <DoublesNotice/>
      <tabs.Panel id="screens">
        match navigation.screen {
          :herd => <HerdTable/>
          :grid => <MatingGrid/>
          :plan => <PlanScreen/>
          :bloodlines => <BloodlinesScreen/>
        }
      </tabs.Panel>
    </main>
    <dialog.ConfirmDialog/>
    <toasts.ToastList/>
    <tooltips.Tooltips/>
  </div>
}
