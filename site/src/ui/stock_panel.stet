// Each active bull's doses, drawn as straws.
import ../plan { doses_used }
import ./doses_field { DosesField }
import ./farm
import ./parts { AnimalName }
import ./service_dialogs

const most_straws_drawn = 24

pub view StockPanel() {
  <section class="panel" aria-label="Semen stock">
    <h3>"Doses in the tank"</h3>
    for bull in farm.bulls { <Stock bull={bull}/> }
    <button
      disabled={farm.plan.matings.is_empty()}
      on.click={service_dialogs.ask(:all_planned(farm.plan.matings))}
    >
      "Serve all planned cows…"
    </button>
  </section>
}

view Stock(bull: Str) {
  live doses = farm.plan.doses(bull)
  live planned = doses_used(farm.plan.matings, bull)
  live proposed = doses_used(farm.proposed, bull)
  live spare = @doses - @planned - @proposed

  <div class="stock">
    <div>
      <strong><AnimalName tag={bull}/></strong>
      <div class="straws" class.many={@doses > most_straws_drawn} aria-hidden="true">
        <span class="planned" style.--count="{@planned}"></span>
        <span class="proposed" style.--count="{@proposed}"></span>
        <span class="spare" style.--count="{@spare}"></span>
      </div>
      <div class="tag use">"{@planned} planned, {@proposed} proposed, {@spare} spare"</div>
    </div>
    <DosesField bull={bull}/>
  </div>
}
