import test_tabs { css, open_tab, wait }
import ../herds { two_cows }
import ./page_steps { cell, click_each, open_farm, retype, rows, serve }

with test_tabs

// Ada is planned with Son, who's half Nero and half Eva, and Bella is proposed the founder Ugo.
const farm_with_a_plan = """
  Tag,Name,Sex,Born,Sire,Dam,Founder,Active,Doses,Planned bull
  N,Nero,bull,,,,yes,no,,
  E,Eva,cow,,,,yes,no,,
  U,Ugo,bull,,,,yes,yes,1,
  S,Son,bull,,N,E,no,yes,1,
  A,Ada,cow,2010-01-01,,,yes,yes,,S
  B,Bella,cow,2016-01-01,N,A,no,yes,,
  """

test "the table and the chart count planned and proposed calves" {
  tab = open_farm(farm_with_a_plan)
  tab.click("Bloodlines")
  expect rows(tab) == ["Ada 75% 37.5%", "Ugo 0% 25%", "Nero 25% 25%", "Eva 0% 12.5%"]
  expect tab.texts(css("figcaption"))
    == ["2008–10 1 cow", "2014–16 1 cow", "Active 2 cows", "Next 2 calves"]
  expect tab.texts(css(".bands")) == ["100%", "50% 50%", "75% 25%", "37.5% 25% 25% 12.5%"]
  heights = tab.bounding_boxes(css(".band")).map(box => box.height)
  expect heights.map(height => (height / heights[0] * 8.0).round())
    == [8.0, 4.0, 4.0, 6.0, 2.0, 3.0, 2.0, 2.0, 1.0]
  expect tab.texts(css("h2")) == ["Ada's line is the largest old line"]
  expect tab.texts(css(".story")) == [
    "It makes up 75% of your active cows, and would be 37.5% of the next calves. Ugo's line is growing faster.",
  ]
}

test "a line is coming to dominate once it's both the largest and growing" {
  tab = open_farm()
  for target in ["Dora × Rocco", "Plan this mating", "Bloodlines"] { tab.click(target) }

  // The calves are Ada × Nero, Bella × Ugo and Dora × Rocco, so Nero has 2.5 parts in 6.
  expect tab.texts(css("h2")) == ["Nero's line is coming to dominate"]
  expect tab.texts(css(".story")) == [
    "It makes up 31.3% of your active cows, and would be 41.7% of the next calves. Among your bulls, it's in Nero (100%) and Rocco (50%).",
  ]
  expect rows(tab)[3] == "Dora (gap) 12.5% 8.3%"
}

test "with no dates and no bulls, the active cows are shown, and a tie is called one" {
  tab = open_farm("tag,sex,sire,dam\nA,cow,,\nB,cow,,")
  tab.click("Bloodlines")
  expect tab.texts(css("h2")) == ["A's line shares the lead with 1 other"]
  expect tab.texts(css("figure")) == ["50% 50% Active 2 cows"]
}

test "the keys alone can show the figure of a band that's too thin for one" {
  tab = open_tab("/")
  tab.click("Bloodlines")
  var tips = List<Text>()
  for _ in 0..3 {
    tab.press("tab")
    wait(1s)
    tips += tab.texts(css("[role=tooltip]"))
  }

  expect tips.has("Nerone: 3.6%")
}

test "a bull who was just bought doesn't get the headline, but is named as growing faster" {
  tab = open_farm("""
    Tag,Sex,Sire,Dam,Founder,Active,Doses
    OLD,bull,,,yes,no,
    M,cow,,,yes,no,
    N,cow,,,yes,no,
    A,cow,OLD,M,no,yes,
    B,cow,OLD,N,no,yes,
    NEW,bull,,,yes,yes,2
    """)
  tab.click("Bloodlines")
  expect tab.texts(css("h2")) == ["OLD's line is the largest old line"]
  expect tab.texts(css(".story")) == [
    "It makes up 50% of your active cows, and would be 25% of the next calves. NEW's line is growing faster.",
  ]
  expect rows(tab) == ["NEW 0% 50%", "OLD 50% 25%", "M 25% 12.5%", "N 25% 12.5%"]
  expect tab.texts(css(".key")) == ["NEW OLD M N Other lines"]
}

test "a new line that's level with an old one doesn't share its lead" {
  tab = open_farm("tag,sex,sire,dam,founder,doses\nA,cow,,,yes,\nNEW,bull,,,yes,1")
  tab.click("Bloodlines")
  expect rows(tab) == ["NEW 0% 50%", "A 100% 50%"]
  expect tab.texts(css("h2")) == ["A's line is the largest old line"]
}

test "the next calves count each cow's latest open service, as they did her planned mating" {
  tab = open_farm(two_cows)
  click_each(tab, ["Plan", "Accept 2 proposals", "Serve all planned cows…"])
  tab.type("Service date", "2027-02-01")
  click_each(tab, ["Serve them", "Bloodlines"])
  expect rows(tab) == ["S 25% 37.5%", "T 0% 25%", "B 50% 25%", "M 25% 12.5%"]
  serve(tab, "A", "S")
  tab.click("Bloodlines")
  expect rows(tab) == ["S 25% 62.5%", "B 50% 25%", "M 25% 12.5%"]
  click_each(tab, ["Plan", "Update A", "Mark Empty", "Bloodlines"])
  expect rows(tab) == ["S 25% 50%", "B 50% 50%", "M 25% 0%"]
}

test "an inactive cow's service isn't among the next calves, even reopened, but an inactive bull's is" {
  set_time_limit(120s)
  tab = open_farm(two_cows)
  serve(tab, "B", "S")
  serve(tab, "A", "T")
  tab.click("Bloodlines")
  expect rows(tab) == ["S 25% 37.5%", "T 0% 25%", "B 50% 25%", "M 25% 12.5%"]
  tab.click("Herd")
  retype(tab, cell(2, :active), "No")
  tab.click("Bloodlines")
  without_her: List<Text> = ["S 0% 50%", "B 100% 50%"]
  expect rows(tab) == without_her and tab.texts(css("figcaption")).last() == "Next 1 calf"
  tab.click("Services")
  served = "A T 1 Mar 2027 0% Unrelated Served 5 Jan 2028 Update Delete"
  expect rows(tab)[0] == served
  click_each(tab, ["Update A", "Mark Empty", "Reopen A's service of 1 Mar 2027"])
  expect rows(tab)[0] == served
  tab.click("Bloodlines")
  expect rows(tab) == without_her
  tab.click("Herd")
  retype(tab, cell(4, :active), "No")
  expect tab.texts(css(".census")) == ["1 active cow, 1 active bull and 3 ancestors"]
  tab.click("Bloodlines")
  expect rows(tab) == without_her
}
