// What the breeder records about one buffalo.
import fields
import json { Json }
import time { Date }

// An ear tag, which is how everything else refers to an animal.
pub type Tag = Text

pub table Sex | label: Str | as_parent: Str {
  cow         | "Cow"      | "dam"
  bull        | "Bull"     | "sire"
}

pub data Animal {
  tag: Tag,
  name: Text = "",
  sex: Sex,
  born: Date? = none,
  sire: Tag? = none,
  dam: Tag? = none,
  // Every pedigree stops somewhere. A founder is where the breeder says that it's meant to stop, so
  // its parents don't count as missing.
  is_founder: Bool = false,
  // An animal that isn't active is kept only as an ancestor, and is left out of the mating grid.
  is_active: Bool = true,
}

pub Animal is Json
pub Animal is fields.Fields

// The dam is the parent who's a cow, and the sire is the one who's a bull.
pub fn Animal.parent(self, sex: Sex) -> Tag? {
  match sex {
    :cow => @dam
    :bull => @sire
  }
}

pub fn Animal.is_calf_of(self, tag: Str) -> Bool { @sire == tag or @dam == tag }

pub fn Animal.lacks_a_parent(self) -> Bool {
  // The claims about uncertain pairings share this, and would hold if it made them all uncertain.
  claim if @is_founder or (@sire is not none and @dam is not none) { not result }

  not @is_founder and (@sire is none or @dam is none)
}

// For an animal that lacks a parent, the word for what it lacks.
pub fn Animal.missing_parents(self) -> Text {
  if @sire is not none { "dam" } else if @dam is not none { "sire" } else { "parents" }
}

pub fn Animal.name_or_tag(self) -> Text {
  if @name.is_empty() { @tag } else { @name }
}
