// How every screen and message writes a date, or a long list.
import locale
import time { Date }
import zone

// The month is a word, so that nobody has to wonder whether the day comes first.
pub fn date_text(date: Date) -> Text { zone.format("%-d %b %Y", date.start_of_day()) }

const most_named = 5

pub fn first_few(items: [Text]) -> Text {
  if items.size <= most_named { return locale.list(items) }
  locale.list(items[..most_named] + ["{(items.size - most_named).with_commas()} more"])
}
