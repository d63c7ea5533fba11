// What has happened to an offer or a crop, newest first.
import widgets/relative_time { RelativeTime }
import ../../share/prices { Price }
import ../../share/weekly
import ../../share/weeks
import ../../src/book { Amendment, Channel, Event, Prices, Redefinition }
import ../../src/history { Happening }
import ./words

pub view Timeline(happenings: List<Happening>) {
  <ol class="timeline">
    for happening in happenings {
      <li class.change={happening.revision is not none}>
        <p>
          <span class="what">"{happening.author} {deed(happening)}."</span>
          " "
          if happening.is_by_manager is some(is_manager) {
            <span class="role">
              if is_manager { "as a manager, " } else { "as a buyer, " }
            </span>
          }
          <RelativeTime at={happening.at} is_past={true}/>
        </p>
        if quote(happening.event) is some(text) {
          <blockquote class="written">{text}</blockquote>
        }
      </li>
    }
  </ol>
}

fn deed(happening: Happening) -> Text {
  Happening { event, grower, prices, .. } = happening
  match event {
    :planned(crates) => "planned the season, with {words.crates(crates)} wanted"
    :replanned(was, now) => "changed the plan{difference(was, now)}"
    :redefined(told) => redefinition(told)
    :offered(crates) =>
      "recorded an offer of {words.crates(crates)} from {grower}{at_price(prices)}"
    :offer_changed(was, now) => {
      change =
        price_change(prices) else return "changed the offer from {grower}{difference(was, now)}"

      // Beside a new price, an equal total would read as if the crates hadn't changed.
      what: Str = if was == now { "the weeks of the offer" } else { "the offer" }
      "changed {what} from {grower}{difference(was, now)}, and changed its price {change}"
    }
    :repriced => {
      change = price_change(prices) else panic("the rules give such an entry its prices")
      "changed the price of the offer from {grower}, {change}"
    }
    :harvest_moved(told) => "changed the offer from {grower}: {words.crates(told.crates)} moved {told.shift.label()}, from {weeks.span_label(told.was)} to {weeks.span_label(told.now)}"
    :removed => "removed the offer from {grower}"
    :talked(talk) => "{talk_verb(talk.channel)} {grower} on {words.date(talk.day)}"
    :moved(stage) => "moved {grower} to “{stage.label}”"
    :taken_over => "took over the approach to {grower}"
    :refused(_) => "recorded a refusal from {grower}"
    :reopened => "reopened the approach to {grower}"
    :signed(crates, filled) => "signed {grower} for {words.crates(crates)}{at_price(prices)}, which cut the shortage by {filled.with_commas()}"
    :signed_out_of(crates, offered, filled) => "signed {grower} for {words.crates(crates)} of {offered.with_commas()} offered{at_price(prices)}, which cut the shortage by {filled.with_commas()}"
    :amended(amendment) => {
      outcome: Str = if amendment.is_offer_dropped {
        "dropped to match what was cut"
      } else {
        "stayed as it was"
      }

      "amended the agreement with {grower}: {changed_weeks(amendment)}. The offer {outcome}"
    }
    :ended(crates, _) => "ended the agreement with {grower}, with {words.crates(crates)} to go"
    :grower_renamed(was) => "renamed {was} to {grower}"
    :author_renamed(was) => "changed their name from {was}"
  }
}

fn difference(was: Int, now: Int) -> Text {
  if was == now { return ", keeping its total of {words.crates(now)}" }
  " to {words.crates(now)} (it was {was.with_commas()})"
}

fn redefinition(told: Redefinition) -> Text {
  var deeds = List<Text>()
  if told.name is some(name) {
    deeds.push("renamed the crop from “{name.was}” to “{name.now}”")
  }

  if told.crate is some(crate) {
    deeds.push("changed what a crate holds from {contents(crate.was)} to {contents(crate.now)}")
  }

  if told.need is some((was, now)) { deeds.push("changed the plan{difference(was, now)}") }
  deeds.join(", and ")
}

fn contents(crate: Str) -> Text {
  if crate.is_blank() { "unspecified" } else { "“{crate}”" }
}

// As in "W10 from 100 to 30, W13 from 0 to 45".
fn changed_weeks(amendment: Amendment) -> Text {
  Amendment { was, now, .. } = amendment
  weekly.span([was, now])
    .filter(week => was.at(week) != now.at(week))
    .map(week => "{weeks.label(week)} from {was.at(week)} to {now.at(week)}")
    .join(", ")
}

// An entry that was saved without prices says nothing about them.
fn at_price(prices: Prices?) -> Text {
  known = prices else return ""
  if known.now is none { " with no price" } else { " at {words.price(known.now)}" }
}

// As in "from €17.50 to no price". This is none unless the price is known to have changed.
fn price_change(prices: Prices?) -> Text? {
  Prices { was, now } = try prices
  if was == now { return none }
  "from {amount(was)} to {amount(now)}"
}

fn amount(price: Price?) -> Text {
  if price is some(euros) { "€{euros}" } else { "no price" }
}

table talk_verb(channel: Channel) -> Str {
  :call  => "called"
  :visit => "visited"
  :email => "wrote to"
}

fn quote(event: Event) -> Text? {
  match event {
    :talked(talk) => Text(talk.note)
    :refused(reason) | :ended(_, reason) => reason
    :amended(amendment) => amendment.reason
    else => none
  }
}
