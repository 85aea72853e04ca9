// The form in which a service is typed.
import time { Date }
import ./animal_field { AnimalField }
import ./commands
import ./farm
import ./parts { Problem }

// It starts with the cow and the bull that it's given. `id` is for the cow's field.
pub view ServiceForm(first_cow: Str = "", first_bull: Str = "", id: HtmlName? = none, on.done) {
  var cow = Text(first_cow)
  var bull = Text(first_bull)
  var date: Date? = farm.today()
  var offered = farm.today()
  var has_no_dose = false
  var problem: Text? = none

  // A form that's left open overnight mustn't offer yesterday.
  task follow_the_day {
    restart on farm.shown_day

    if @date == @offered { @date = farm.today() }
    @offered = farm.today()
  }

  fn submit() {
    if @cow.is_blank() or @bull.is_blank() {
      @problem = "Type both a cow and a bull."
      return
    }

    day = @date else {
      @problem = "Give the date of the service."
      return
    }

    commands.serve(@cow, @bull, day, not @has_no_dose) catch refusal {
      @problem = refusal.message
      return
    }

    (@cow, @bull, @date, @has_no_dose, @problem) = ("", "", farm.today(), false, none)
    on.done()
  }

  <form aria-label="New service" on.submit={submit()}>
    <div class="fields">
      <AnimalField label="Cow served" id={id} text={edit @cow} among={farm.records(farm.cows)}/>
      <AnimalField label="Served by" text={edit @bull} among={farm.records(farm.bulls)}/>
      <label>"Service date" <input type="date" value={edit @date}/></label>
      <button class="primary" autofocus={not first_cow.is_empty()}>"Record service"</button>
    </div>
    <div class="row">
      <label><input type="checkbox" checked={edit @has_no_dose}/>"No dose"</label>
      <span class="muted">"Tick this for a natural mating or an old straw."</span>
    </div>
    <Problem text={@problem}/>
  </form>
}
