// What the plan and the list of services both show of a cow who's been served.
import icons { Icon }
import widgets/menus
import ../services { Progress, Service }
import ../wording { date_text }
import ./commands
import ./farm
import ./service_dialogs

pub view ProgressBadge(progress: Progress) {
  <span class="badge {tone(progress)}">{progress.label()}</span>
}

pub table tone(progress: Progress) -> Literal {
  :served   => "hue-1"
  :pregnant => "hue-4"
  else      => "muted"
}

// Only her latest service makes her overdue.
pub view Due(service: Service) {
  if service.due() is some(day) { <span class="due">{date_text(day)}</span> }
  if service.is_overdue(farm.shown_day) and farm.open_services.get(service.cow) == service {
    " " <span class="badge danger">"Overdue"</span>
  }
}

pub view UpdateMenu(service: Service) {
  <menus.Menu class="small" aria-label="Update {farm.distinct_name(service.cow)}">
    view label() { "Update" <Icon name={icons.chevron_down}/> }
    if farm.progress_of(service.cow) == :served {
      <menus.MenuItem on.click={commands.mark_pregnant(service.cow)}>
        "Mark Pregnant"
      </menus.MenuItem>
      <menus.MenuItem on.click={service_dialogs.ask(:service(service.cow, service.bull))}>
        "Serve again…"
      </menus.MenuItem>
    }
    <menus.MenuItem on.click={commands.mark_empty(service.cow)}>"Mark Empty"</menus.MenuItem>
    <menus.MenuItem on.click={service_dialogs.ask(:calving(service.cow))}>
      "Record a calving…"
    </menus.MenuItem>
  </menus.Menu>
}
