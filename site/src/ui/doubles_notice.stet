// No entry can make a double, but a file or a saved herd may have one, which skews every screen.
import ../doubles
import ../refusals
import ./farm

pub view DoublesNotice() {
  live pairs = doubles.find(farm.herd.animals).map(it => {
    (named, nameless) = (farm.herd.animals[it.named], farm.herd.animals[it.nameless])
    "{nameless.tag} may be {refusals.named(farm.herd, named.tag)}"
  })

  if not @pairs.is_empty() {
    <p class="alert warning doubles">
      "{farm.first_few(@pairs)}. An animal with two rows seems no relation to its own calves. "
      "To join the rows, clear its name under Herd and type it again. If they're two animals, name the other too."
    </p>
  }
}
