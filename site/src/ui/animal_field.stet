// A field for an animal's tag or name, which suggests the ones that match.
import text_search
import widgets/combobox
import ../animal { Animal }
import ./parts { AnimalName }

const most_suggestions = 30

pub view AnimalField(label: Str, edit text: Text, among: [Animal], id: HtmlName? = none) {
  live matches = among.filter(it => text_search.contains("{it.name} {it.tag}", @text.trim()))
  live tags = @matches[..min(@matches.size, most_suggestions)].map(animal => animal.tag)

  <label>
    {label}
    <combobox.Combobox
      id={id}
      aria-label={label}
      placeholder="Tag or name"
      text={@text}
      options={@tags}
      on.input={@text = value}
      on.pick={@text = value}
    >
      view row(tag) { <AnimalName tag={tag}/> }
    </combobox.Combobox>
  </label>
}
