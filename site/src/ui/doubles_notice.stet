// No entry can make a double, but a file or a saved herd may have one, which skews every screen.
import ../doubles { Double }
import ../wording { first_few }
import ./farm

pub fn describe_double(double: Double) -> Text {
  (named, nameless) = (farm.herd.animals[double.named], farm.herd.animals[double.nameless])
  "{nameless.tag} may be {farm.herd.name_with_tag(named.tag)}"
}

pub view DoublesNotice() {
  live pairs = farm.kinship.doubles.map(it => describe_double(it))

  if not @pairs.is_empty() {
    <p class="alert warning doubles">
      "{first_few(@pairs)}. An animal with two rows seems no relation to its own calves, so no mating is proposed for it or its descendants. "
      "To join the rows, clear its name under Herd and type it again. If they're two animals, name the other too."
    </p>
  }
}
