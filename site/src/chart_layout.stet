// Works out what a supply chart draws.
import ../../share/outlook { Balance, Outlook }
import ../../share/weeks
import ../../share/weeks { Week }

// A column's parts, from the bottom up. The first four add up to the week's need.
pub table Part | label: Str {
  signed       | "Signed"
  filled       | "Filled if signed"
  short        | "Short"
  missed       | "Missed"
  surplus      | "Surplus"
  extra        | "Surplus if signed"
}

pub data Segment { key part: Part, crates: Int }

pub data Column { key week: Week, now: Balance, trial: Balance, month: Text? }

// `trial` is the same outlook with some more growers signed.
pub fn columns(now: Outlook, trial: Outlook) -> List<Column> {
  claim result.size == now.balances.size
  claim every i, column in result {
    column.week == now.balances[i].week
      and column.now == now.balances[i]
      and column.trial == trial.balances[i]
  }

  List.filled_by(now.balances.size, i => {
    week = now.balances[i].week
    Column { week, now: now.balances[i], trial: trial.balances[i], month: month_begun(week) }
  })
}

// A week belongs to the month that its Thursday is in, as it does to the year.
pub fn month_begun(week: Week) -> Text? {
  thursday = try weeks.monday(week).plus_days(3)
  if thursday.day <= 7 { weeks.month_label(thursday) } else { none }
}

// A calendar is marked where each year begins. So is its first week, unless that would run into the
// next mark.
pub fn year_mark(week: Week, shown: [Week]) -> Int? {
  (year, number) = weeks.monday(week).iso_week()
  if number == 1 { return year }
  if week != shown.first() or shown[..=shown.size / 10].any(it => weeks.number(it) == 1) {
    return none
  }

  year
}

// A phone has room for this many week numbers.
const numbers_on_a_phone = 13

// Whether a week keeps its number on a phone. They're evenly spaced, and the current week is one.
pub fn is_numbered_on_a_phone(week: Week, this_week: Week, column_count: Int) -> Bool {
  (week - this_week) % column_count.ceil_div(numbers_on_a_phone) == 0
}

pub fn Column.segments(self) -> List<Segment> {
  // If the trial only adds to what's signed, each part that's drawn has the crates that it stands
  // for.
  claim if @trial.need == @now.need and @trial.signed >= @now.signed {
    every segment in result {
      segment.crates == match segment.part {
        :signed => min(@now.signed, @now.need)
        :filled => min(@trial.signed - @now.signed, @now.need - @now.signed)
        :short | :missed => @now.need - @trial.signed
        :surplus => @now.signed - @now.need
        :extra => @trial.signed - max(@now.signed, @now.need)
      }
    }
  }

  claim if @trial.need == @now.need and @trial.signed >= @now.signed {
    result.sum(segment => segment.crates) == max(@now.need, @trial.signed)
  }

  (surplus, trial_surplus) = (@now.signed - @now.covered(), @trial.signed - @trial.covered())
  parts = [
    Segment { part: :signed, crates: @now.covered() },
    Segment { part: :filled, crates: @trial.covered() - @now.covered() },
    Segment {
      part: if @now.is_over { :missed } else { :short },
      crates: @now.need - @trial.covered(),
    },
    Segment { part: :surplus, crates: surplus },
    Segment { part: :extra, crates: trial_surplus - surplus },
  ]

  parts.filter(segment => segment.crates > 0)
}

pub fn Column.description(self) -> Text {
  var text = "{weeks.dated_label(@week)}: {@now.need} wanted, {@now.signed} signed"
  if @now.is_over { return "{text}, over" }
  if @trial.signed > @now.signed { text += ", {@trial.signed - @now.signed} more if signed" }
  if @trial.shortage() > 0 { "{text}, {@trial.shortage()} short" } else { text }
}

// Returns round numbers from 0 up. The last is the top of the chart.
pub fn ticks(shown: [Column]) -> List<Int> {
  tallest = shown.map(column => max(Int(column.now.need), Int(column.trial.signed))).max() else 0
  var power = 1
  while power * 25 < tallest { power *= 10 }
  step = [power, power * 2, power * 5].first_where(it => it * 5 >= tallest) else power * 5
  List.filled_by(max(1, tallest.ceil_div(step)) + 1, i => i * step)
}
