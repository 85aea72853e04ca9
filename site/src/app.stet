import widgets/dialog
import widgets/tabs
import widgets/toasts
import widgets/tooltips
import ./ui/bloodlines_screen { BloodlinesScreen }
import ./ui/commands
import ./ui/doubles_notice { DoublesNotice }
import ./ui/file_menu { ExampleNotice, FileMenu }
import ./ui/herd_table { HerdTable }
import ./ui/mating_grid { MatingGrid }
import ./ui/navigation { Screen }
import ./ui/plan_screen { PlanScreen }
import ./ui/service_dialogs { ServiceDialogs }
import ./ui/services_screen { ServicesScreen }
import ./ui/typed_numbers
import ./ui/undo_buttons { UndoButtons }

// A limit or a bull's doses that she types are either used or refused before any proposal is
// accepted.
claim before commands.accept_all_proposals() { typed_numbers.lets_her_accept() returned true }
claim before commands.accept_proposal(_, _) { typed_numbers.lets_her_accept() returned true }

view Page() {
  <div
    role="presentation"
    on.keydown={undo_buttons.hear_key(event)}
    on.pointerdown={typed_numbers.move_on()}
    on.click={typed_numbers.move_on()}
  >
    <header class="masthead">
      <div>
        <img src="/buffalo.svg" alt="" width="40" height="40"/>
        <h1>"Buffalo Herd Mating Grid"</h1>
        <UndoButtons/>
        <FileMenu/>
      </div>
    </header>
    <main>
      <tabs.Tabs
        id="screens"
        aria-label="Screens"
        items={Screen.all}
        selected={navigation.screen}
        on.select={navigation.go_to(value)}
      >
        view label(screen) { {screen.label} }
      </tabs.Tabs>
      <ExampleNotice/>
      <DoublesNotice/>
      <tabs.Panel id="screens">
        match navigation.screen {
          :herd => <HerdTable/>
          :grid => <MatingGrid/>
          :plan => <PlanScreen/>
          :services => <ServicesScreen/>
          :bloodlines => <BloodlinesScreen/>
        }
      </tabs.Panel>
    </main>
    <ServiceDialogs/>
    <dialog.ConfirmDialog/>
    <toasts.ToastList/>
    <tooltips.Tooltips/>
  </div>
}
