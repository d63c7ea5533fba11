// What has happened to an offer or a crop, newest first.
import widgets/relative_time { RelativeTime }
import ../../src/book { Channel, Event }
import ../../src/history { Happening }
import ./words

pub view Timeline(happenings: List<Happening>) {
  <ol class="timeline">
    for happening in happenings {
      <li class.change={happening.revision is not none}>
        <p>
          <span class="what">"{happening.author} {deed(happening.event, happening.grower)}."</span>
          " "
          if happening.is_by_manager is some(is_manager) {
            <span class="role">
              if is_manager { "as a manager, " } else { "as a buyer, " }
            </span>
          }
          <RelativeTime at={happening.at} is_past={true}/>
        </p>
        if quote(happening.event) is some(text) {
          <blockquote class="written">{text}</blockquote>
        }
      </li>
    }
  </ol>
}

fn deed(event: Event, grower: Str) -> Text {
  match event {
    :planned(crates) => "planned the season, with {words.crates(crates)} wanted"
    :replanned(was, now) => "changed the plan{difference(was, now)}"
    :offered(crates) => "recorded an offer of {words.crates(crates)} from {grower}"
    :offer_changed(was, now) => "changed the offer from {grower}{difference(was, now)}"
    :removed => "removed the offer from {grower}"
    :talked(talk) => "{talk_verb(talk.channel)} {grower} on {words.date(talk.day)}"
    :moved(stage) => "moved {grower} to “{stage.label}”"
    :taken_over => "took over the approach to {grower}"
    :refused(_) => "recorded a refusal from {grower}"
    :reopened => "reopened the approach to {grower}"
    :signed(crates, filled) =>
      "signed {grower} for {words.crates(crates)}, which cut the shortage by {filled.with_commas()}"
    :ended(crates, _) => "ended the agreement with {grower}, with {words.crates(crates)} to go"
    :grower_renamed(was) => "renamed {was} to {grower}"
    :author_renamed(was) => "changed their name from {was}"
  }
}

fn difference(was: Int, now: Int) -> Text {
  if was == now { return ", keeping its total of {words.crates(now)}" }
  " to {words.crates(now)} (it was {was.with_commas()})"
}

table talk_verb(channel: Channel) -> Str {
  :call  => "called"
  :visit => "visited"
  :email => "wrote to"
}

fn quote(event: Event) -> Text? {
  match event {
    :talked(talk) => Text(talk.note)
    :refused(reason) | :ended(_, reason) => reason
    else => none
  }
}
