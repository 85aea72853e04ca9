// The page asks before it destroys anything, and another tab may save while it waits for an answer.
import json
import test_tabs { BrowserTab }
import ../herd_book { HerdBook }
import ../herds { cow, date }
import ./page_steps { drop_file, open_farm, save_text, saved_book }

with test_tabs

table Question | steps: List<Text>                   | answer: Str {
  serve_all    | ["Plan", "Serve all planned cows…"] | "Serve them"
  empty_herd   | ["File", "Start an empty herd"]     | "Replace"
  example      | ["File", "Load the example"]        | "Replace"
  file         | ["File", "Open a CSV file…"]        | "Replace"
}

fn ask(tab: BrowserTab, question: Question) {
  for target in question.steps { tab.click(target) }
  if question == :file { drop_file(tab, "Tag,Sex,Sire,Dam\nX,cow,,") }
}

type Change = plan_another | change_bull | cancel | add_animal | add_doses | serve

fn make(change: Change, edit book: HerdBook) {
  match change {
    :plan_another => book.mate("B", "U")
    :change_bull => book.mate("A", "U")
    :cancel => book.cancel_mating("A")
    :add_animal => book.set_animals(book.pedigree.animals + [cow("E")])
    :serve => book.serve("B", "U", date("2027-01-01"), false, date("2027-01-01"))
    :add_doses => book.set_doses("Z", 9)
  }
}

test "an answer never destroys what another tab saved after the question was asked" {
  set_time_limit(120s)
  (question, change) = (Question.all[each(0..4)], Change.all[each(0..6)])
  tab = open_farm()
  tab.click("Plan this mating")
  ask(tab, question)
  var book = saved_book(tab)
  make(change, edit book)
  save_text(tab, json.encode(book))
  tab.click(question.answer)

  // Serving them destroys only the matings, and so other changes don't stand in its way.
  goes_ahead = question == :serve_all and change is :add_animal | :add_doses | :serve
  if goes_ahead { book.serve_planned(date("2027-03-01"), date("2027-03-01")) }
  expect saved_book(tab) == book
  expect tab.screen().contains("Another tab has changed") == not goes_ahead
}
