// The form in which a calving is typed.
import time { Date }
import ../animal { Sex }
import ../calvings { Calf }
import ./commands
import ./farm
import ./parts { Problem }

pub view CalvingForm(cow: Str, on.done) {
  var date: Date? = farm.today()
  var calf = Calf { tag: "", sex: :cow }
  var keeps_no_calf = false
  var problem: Text? = none

  fn submit() {
    day = @date else {
      @problem = "Give the date of the calving."
      return
    }

    commands.record_calving(cow, day, if @keeps_no_calf { none } else { @calf }) catch refusal {
      @problem = refusal.message
      return
    }

    on.done()
  }

  <form on.submit={submit()}>
    <label>"Calving date" <input type="date" value={edit @date}/></label>
    <label><input type="checkbox" checked={edit @keeps_no_calf}/>"No calf is kept"</label>
    if not @keeps_no_calf {
      <div class="fields">
        <label>"Calf's tag" <input autocomplete="off" value={edit @calf.tag}/></label>
        <label>
          "Heifer or bull"
          <select value={edit @calf.sex}>
            <option value={Sex.cow.name}>"Heifer"</option>
            <option value={Sex.bull.name}>"Bull"</option>
          </select>
        </label>
        <label>"Name, if any" <input autocomplete="off" value={edit @calf.name}/></label>
      </div>
    }
    <Problem text={@problem}/>
    <button class="primary">"Record calving"</button>
  </form>
}
