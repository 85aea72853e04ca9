// For the code under Herd that listens to the browser's own events.
import browser

pub fn target_of(event: Event) -> Element? { event.target?.as<Element>() }

// Neither the grid nor the browser acts on it.
pub fn swallow(event: Event) {
  event.prevent_default()
  event.stop_propagation()
}
