// How figures and dates are written.
import time
import ../../share/costs { Cost }
import ../../share/prices { Price }
import ../../share/weekly { Weekly }
import ../../share/weeks

// As in "1,200 crates".
pub fn crates(count: Int) -> Text {
  if count == 1 { "1 crate" } else { "{count.with_commas()} crates" }
}

pub fn price(amount: Price?) -> Text {
  if amount is some(euros) { "€{euros} a crate" } else { "No price yet" }
}

// As in "€6,300.00". This leaves out any crates that have no price, so say how many those are.
pub fn cost(amount: Cost) -> Text {
  if amount.priced == 0 and amount.unpriced > 0 { return "No price" }
  "€{(amount.cents / 100).with_commas()}.{(amount.cents % 100).zero_pad(2)}"
}

// The name of a crop or a grower, as in "Leeks (Sample)".
pub fn marked(name: Str, is_sample: Bool) -> Text {
  if is_sample { "{name} (Sample)" } else { name }
}

// As in "5 Apr 2027".
pub fn date(day: time.Date) -> Text { "{weeks.day_label(day)} {day.year}" }

// As in "5 Apr to 19 Sep 2027".
pub fn season(need: Weekly) -> Text {
  wanted = need.weeks()
  (some(first), some(last)) = (wanted.first(), wanted.last()) else return ""
  (start, end) =
    (weeks.monday(first), time.Date.from_day_number(weeks.monday(last).day_number() + 6))
  "{if start.year == end.year { weeks.day_label(start) } else { date(start) }} to {date(end)}"
}

// As in "120 crates in W14–W16".
pub fn delivery(offered: Weekly) -> Text {
  if offered.is_empty() { return "No crates in the remaining weeks" }
  "{crates(offered.total())} in {weeks.runs_label(offered.weeks())}"
}

// As in "Vertou, 9 km away".
pub fn place(town: Str, distance: Int?) -> Text {
  parts: List<Text> = [town.trim(), distance.map(km => "{km}\u{a0}km away") else ""]
  parts.filter(part => not part.is_empty()).join(", ")
}
