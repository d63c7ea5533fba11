// The figures for an agreement's weeks, and what they come to.
import editing { Draft }
import ../../share/costs { Cost }
import ../../share/prices { Price }
import ../../share/supply { Source, Supply }
import ../../share/weeks
import ../../share/weeks { Week }
import ./offer_impact { OfferImpact }
import ./proposal { Figure, Proposal, Typed }
import ./words

pub fn rows_of(draft: Draft<List<Typed>>) -> List<Typed> { draft.filter_map(row => row.value()) }

pub view ProposalImpact(supply: Supply, source: Source, proposal: Proposal) {
  live crates = proposal.crates()

  <OfferImpact supply={supply} others={proposal.others} crates={@crates} called="in all">
    <div>
      <dt>"Cost"</dt>
      <dd>{words.cost(Cost.of(@crates.total(), source.price))}</dd>
      <dd>
        if source.price is none {
          "for {words.crates(@crates.total())}"
        } else {
          "{words.cost(Cost.of(proposal.surplus(), source.price))} of it buys surplus"
        }
      </dd>
    </div>
  </OfferImpact>
}

pub view ProposalFields(edit typed: Draft<List<Typed>>, source: Source, proposal: Proposal) {
  fn enter(week: Week, text: Str) {
    if @typed.find_where(row => row.week.value() == week) is some(i) {
      @typed[i].text.set(Text(text))
    } else {
      @typed.push(Draft.of(Typed { week, text }))
    }
  }

  <div class="row">
    <button
      type="button"
      on.click={for figure in proposal.figures { enter(figure.week, "{figure.useful}") }}
    >
      "Only what's short"
    </button>
    <span class="muted">
      "Offered: {words.delivery(source.offered)} · {words.price(source.price)}"
    </span>
  </div>
  <div class="week-fields">
    for figure in proposal.figures {
      <FigureField figure={figure} on.enter={enter(figure.week, value)}/>
    }
  </div>
  <p><output>{summary(proposal, source.price)}</output></p>
}

view FigureField(figure: Figure, on.enter: Text) {
  live problem = figure.problem()

  <div class.muted={figure.offered == 0}>
    <label>
      <span><b>{weeks.label(figure.week)}</b>" {weeks.day_label(weeks.monday(figure.week))}"</span>
      <input
        aria-label="Crates in {weeks.dated_label(figure.week)}"
        aria-invalid={@problem is not none}
        inputmode="numeric"
        value={figure.text}
        on.input={on.enter(value)}
      />
      if @problem is some(message) {
        <small class="field-error" role="alert">{message}</small>
      } else {
        <small>"{figure.offered} offered"</small>
      }
      if figure.agreed > 0 { <small>"{figure.agreed} agreed"</small> }
      if figure.offered > 0 and figure.short > 0 {
        <small class="shortage">"{figure.short} to fill"</small>
      }
    </label>
  </div>
}

// As in "360 crates for €6,300.00, of which 100 crates and €1,750.00 are surplus."
fn summary(proposal: Proposal, price: Price?) -> Text {
  (total, surplus) = (proposal.crates().total(), proposal.surplus())
  (all, cost_of_surplus): (Text, Text) = if price is none {
    ("{words.crates(total)} with no price", "")
  } else {
    (
      "{words.crates(total)} for {words.cost(Cost.of(total, price))}",
      " and {words.cost(Cost.of(surplus, price))}",
    )
  }

  if surplus == 0 { return "{all}, with no surplus." }
  verb: Str = if surplus == 1 and price is none { "is" } else { "are" }
  "{all}, of which {words.crates(surplus)}{cost_of_surplus} {verb} surplus."
}

// Why the figures can't be saved yet. `if_empty` is the reason if they're all zero.
pub fn obstacle(proposal: Proposal, if_empty: Str) -> Text? {
  refused = proposal.refused_weeks()
  if not refused.is_empty() { return "First correct {weeks.runs_label(refused)}." }
  if proposal.crates().is_empty() { Text(if_empty) } else { none }
}
