// What a manager is about to agree with a grower, as it stands on the screen.
import ../../share/cells
import ../../share/cells { Cell }
import ../../share/outlook { Outlook }
import ../../share/supply { Source, Supply }
import ../../share/weekly { Crates, Weekly }
import ../../share/weeks { Week }

// A draft has just the weeks that were typed in. The rest follow the book, so a draft still fits
// after someone else's change or a week's end, and doesn't undo either.
pub data Typed { key week: Week, text: Text }

// `short` is what the other agreements leave short, and `useful` is how much of that is on offer.
pub data Figure {
  key week: Week,
  text: Text,
  offered: Crates,
  agreed: Crates,
  short: Int,
  useful: Int,
}

pub fn Figure.problem(self) -> Text? {
  crates = crates_in(@text) else return "Enter 0 to {@offered}."
  if crates > @offered { "Only {@offered} offered." } else { none }
}

fn crates_in(text: Str) -> Crates? {
  if text.is_blank() { 0 } else { Crates.of(try text.trim().to_int()) }
}

// `others` is the outlook without this grower's remaining weeks. A week that has no figure has no
// crates.
pub data Proposal { others: Outlook, figures: List<Figure> }

pub fn Proposal.of(supply: Supply, source: Source, typed: [Typed]) -> Proposal {
  // A figure is still shown, to be refused, if its week has since left the offer.
  var shown = copy source.offered
  for row in typed {
    if row.week >= supply.this_week and crates_in(row.text) != 0 { shown.set(row.week, 1) }
  }

  others = supply.outlook_without(source.grower_id, shown)
  start = source.listed(supply.this_week)
  figures = others.remaining().filter(balance => shown.at(balance.week) > 0).map(balance => Figure {
    week: balance.week,
    text: typed.first_where(row => row.week == balance.week)?.text else "{start.at(balance.week)}",
    offered: source.offered.at(balance.week),
    agreed: source.agreed.at(balance.week),
    short: balance.shortage(),
    useful: balance.credit(source.offered),
  })

  Proposal { others, figures }
}

pub fn Proposal.refused_weeks(self) -> List<Week> {
  @figures.filter(figure => figure.problem() is not none).map(figure => figure.week)
}

// A figure that isn't a number is left blank here, so test `refused_weeks` before sending these.
pub fn Proposal.cells(self) -> List<Cell> {
  @figures.map(figure => Cell { week: figure.week, crates: crates_in(figure.text) })
}

pub fn Proposal.crates(self) -> Weekly { cells.to_weekly(@cells()) }

pub fn Proposal.cut_weeks(self) -> List<Week> {
  @figures
    .filter(figure => crates_in(figure.text) is some(crates) and crates < figure.agreed)
    .map(figure => figure.week)
}

pub fn Proposal.surplus(self) -> Int { @crates().total() - @others.credit(@crates()) }
