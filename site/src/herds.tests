// Herds for the other tests to use.
import time { Date }
import ./animal { Animal, Sex, Tag }
import ./pedigree { Pedigree, Place }

pub fn founder(tag: Str, sex: Sex) -> Animal { Animal { tag, sex, is_founder: true } }

pub fn cow(tag: Str, sire: Tag? = none, dam: Tag? = none) -> Animal {
  Animal { tag, sex: :cow, sire, dam }
}

pub fn bull(tag: Str, sire: Tag? = none, dam: Tag? = none) -> Animal {
  Animal { tag, sex: :bull, sire, dam }
}

pub fn place(pedigree: Pedigree, tag: Str) -> Place {
  pedigree.place_of(tag) else panic("the test's herd has this tag")
}

// A generated animal. Its numbers pick its parents from the animals before it.
pub data Birth { sex: Sex, sire: u8, dam: u8 }

// A closely bred herd of up to 16, in which about one parent in ten is missing.
pub fn bred(births: [Birth]) -> List<Animal> {
  var animals = List.filled_by(4, i => founder("A{i}", Sex.all[i % 2]))
  for birth in births[..min(births.size, 12)] {
    (sire, dam) = (pick(animals, :bull, birth.sire), pick(animals, :cow, birth.dam))
    animals.push(Animal { tag: "A{animals.size}", sex: birth.sex, sire, dam })
  }

  animals
}

fn pick(animals: [Animal], sex: Sex, number: Int) -> Tag? {
  if number % 10 == 9 { return none }
  youngest_first = animals.filter(animal => animal.sex == sex).reversed()
  youngest_first[number % youngest_first.size].tag
}

pub fn date(text: Str) -> Date { Date.parse(text) else panic("the test gives a real date") }

pub fn born(animal: Animal, day: Str) -> Animal { Animal { ..animal, born: date(day) } }

// S and T are unrelated, and A is S's daughter. The page proposes T for A, and S for B.
pub const two_cows = """
  Tag,Sex,Born,Sire,Dam,Founder,Active,Doses
  M,cow,2015-01-01,,,yes,no,
  S,bull,2015-01-01,,,yes,yes,2
  T,bull,2015-01-01,,,yes,yes,1
  A,cow,2020-01-01,S,M,no,yes,
  B,cow,2023-01-01,,,yes,yes,
  """

// A2 is S's daughter, and A1's sire is missing. The rows under Herd are A1, A2, B, M, S and T.
pub const three_cows = """
  Tag,Sex,Born,Sire,Dam,Founder,Active,Doses
  M,cow,2010-01-01,,,yes,no,
  S,bull,2010-01-01,,,yes,yes,2
  T,bull,2010-01-01,,,yes,no,
  A1,cow,2022-01-01,,M,no,yes,
  A2,cow,2020-01-01,S,M,no,yes,
  B,cow,2019-03-04,,,yes,yes,
  """

// A farm for the page tests, small enough to work out by hand.
//
//           Nero   Rocco   Ugo   Zeno
//   Ada     0      25      0     ?       Ada, Nero and Ugo are founders. Zeno has no parents on record.
//   Bella   25     25      0     ?       Bella and Rocco are calves of Nero and Ada.
//   Clara   12.5   12.5    25    ?       Clara is a calf of Ugo and Bella.
//   Dora    25+?   12.5+?  ?     ?       Dora is a calf of Nero, and her dam is missing.
//
// The rows under Herd are youngest first: Dora, Clara, Rocco, Bella, Ada, Ugo, Nero and then Zeno.
pub const small_farm = """
  Tag,Name,Sex,Born,Sire,Dam,Founder,Doses
  N,Nero,bull,2005-01-01,,,yes,1
  A,Ada,cow,2010-01-01,,,yes,
  U,Ugo,bull,2006-01-01,,,yes,1
  Z,Zeno,bull,,,,no,0
  B,Bella,cow,2013-01-01,N,A,no,
  R,Rocco,bull,2015-01-01,N,A,no,2
  C,Clara,cow,2016-01-01,U,B,no,
  D,Dora,cow,2016-06-01,N,,no,
  """

// M was 30 when she had A, who is S's daughter. The page proposes S for B. The rows under Herd are
// A, B, S and M.
pub const aged_dam = """
  Tag,Sex,Born,Sire,Dam,Founder,Active,Doses
  M,cow,1990-01-01,,,yes,no,
  S,bull,2010-01-01,,,yes,yes,2
  A,cow,2020-01-01,S,M,no,yes,
  B,cow,2019-03-04,,,yes,yes,
  """
