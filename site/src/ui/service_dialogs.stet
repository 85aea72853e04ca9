// The questions that a row or a button asks before it records anything.
import time { Date }
import widgets/dialog
import ../animal { Tag }
import ../plan { Matings }
import ./calving_form { CalvingForm }
import ./commands
import ./farm
import ./parts { Problem }
import ./service_form { ServiceForm }

pub type Question = service(cow: Tag, bull: Tag) | all_planned(Matings) | calving(cow: Tag)

var asked: Question? = none

pub fn ask(question: Question) { @asked = question }

fn close() { @asked = none }

pub view ServiceDialogs() {
  if @asked is some(question) {
    match question {
      :service(cow, bull) => <Frame title="Record {farm.distinct_name(cow)}'s service">
        <ServiceForm first_cow={cow} first_bull={bull} on.done={close()}/>
      </Frame>
      :all_planned(matings) => <Frame title="Serve all planned cows">
        <AllPlannedForm matings={matings}/>
      </Frame>
      :calving(cow) => <Frame title="Record {farm.distinct_name(cow)}'s calving">
        <CalvingForm cow={cow} on.done={close()}/>
      </Frame>
    }
  }
}

view Frame(title: Str, children: view()) {
  <dialog.Dialog aria-label={title} on.close={close()}>
    <div class="stack">
      <h2>{title}</h2>
      children()
      <button on.click={close()}>"Close"</button>
    </div>
  </dialog.Dialog>
}

view AllPlannedForm(matings: Matings) {
  var date: Date? = farm.today()
  var problem: Text? = none

  fn submit() {
    day = @date else {
      @problem = "Give the date of the services."
      return
    }

    commands.serve_planned(matings, day) catch refusal {
      @problem = refusal.message
      return
    }

    close()
  }

  <form on.submit={submit()}>
    <p>
      "This takes {matings.size.with_noun("planned dose", "planned doses")} out of the tank, and records each cow's service."
    </p>
    <label>"Service date" <input type="date" value={edit @date}/></label>
    <Problem text={@problem}/>
    <button class="primary">"Serve them"</button>
  </form>
}
