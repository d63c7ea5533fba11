// The first screen: where every crop stands, and whom to talk to next.
import time
import ../../share/weeks
import ../../src/account
import ../../src/crops { CropName }
import ../../src/overview { Overview }
import ./agenda
import ./agenda { Approach }
import ./layout { Shell }
import ./parts { AmendLink, FollowUp, SampleMark, StageBadge }
import ./season_board { SeasonBoard }
import ./welcome { NoCrops, SampleNotice }
import ./words

const conversations_shown = 8

view OverviewScreen() at "/" in Shell {
  live book = await Server.overview.get()
  live is_manager = await Server.account.is_manager()
  live this_week = weeks.containing(@book.today)

  <title>"The weeks ahead"</title>
  <header>
    <hgroup>
      <h1>"The weeks ahead"</h1>
      <p>"Week {weeks.number(@this_week)} · {words.date(@book.today)}"</p>
    </hgroup>
    if @is_manager { <a class="button primary" href="/new-crop">"Add a crop"</a> }
  </header>
  if @book.current.is_empty() {
    <NoCrops is_manager={@is_manager} is_blank={@book.is_blank}/>
  } else {
    <SeasonBoard supplies={@book.current} this_week={@this_week}/>
    <Agenda book={@book} is_manager={@is_manager}/>
  }
  if not @book.past.is_empty() { <PastSeasons past={@book.past}/> }
  if @book.has_sample { <SampleNotice is_manager={@is_manager}/> }
}

view Agenda(book: Overview, is_manager: Bool) {
  live all = agenda.approaches(book.current)
  live best = @all.filter(it => (it.credit else 0) > 0)
  live soonest = @best.filter(it => not book.later.has(it.crop_id))
  live later = @best.filter(it => book.later.has(it.crop_id))

  <div class="columns">
    <div class="wide stack">
      <hgroup>
        <h2>"Conversations worth having"</h2>
        <p>"Growers, by the shortage that their unsigned crates would remove."</p>
      </hgroup>
      if @best.is_empty() {
        <p class="empty">"No open offer would remove any shortage."</p>
      } else if @soonest.is_empty() {
        <p class="empty">"No open offer would remove any shortage this season."</p>
      }
      <Conversations best={@soonest} is_manager={is_manager}/>
      if not @later.is_empty() {
        <section class="later stack" aria-label="Later seasons">
          <h3>"Later seasons"</h3>
          <Conversations best={@later} is_manager={is_manager}/>
        </section>
      }
    </div>
    <div class="stack">
      <Queue
        title="Ready to sign"
        approaches={@all.filter(it => it.stage is :ready)}
        today={book.today}
      />
      <Queue
        title="Follow-ups due"
        approaches={agenda.follow_ups_due(@all, book.today)}
        today={book.today}
      />
    </div>
  </div>
}

view Conversations(best: List<Approach>, is_manager: Bool) {
  <ol class="list ranking">
    for i, approach in best[..min(best.size, conversations_shown)] key approach.id {
      <li>
        <span class="place">"{i + 1}"</span>
        <div class="summary">
          <a href={approach.address()}>{approach.grower}</a>
          <SampleMark is_sample={approach.is_sample_grower}/>
          " "
          <StageBadge stage={approach.stage}/>
          if is_manager and approach.stage is :signed {
            <AmendLink
              crop_id={approach.crop_id}
              grower_id={approach.grower_id}
              grower={approach.grower}
            />
          }
          <small>"{approach.marked_crop()} in {approach.weeks_helped} · {approach.buyer}"</small>
        </div>
        <p class="credit"><b>{(approach.credit else 0).with_commas()}</b></p>
      </li>
    }
  </ol>
}

view Queue(title: Str, approaches: List<Approach>, today: time.Date) {
  <div class="card queue">
    <h2>{title}</h2>
    if approaches.is_empty() { <p class="muted">"None at the moment."</p> }
    <ul class="list" aria-label={title}>
      for approach in approaches {
        <li>
          <div>
            <a href={approach.address()}>{approach.grower}</a>
            <SampleMark is_sample={approach.is_sample_grower}/>
            <small>
              "{approach.marked_crop()} · "
              if approach.follow_up is some(day) {
                <FollowUp day={day} today={today}/>
              } else {
                {approach.buyer}
              }
            </small>
          </div>
        </li>
      }
    </ul>
  </div>
}

view PastSeasons(past: List<CropName>) {
  <details>
    <summary>"Past seasons"</summary>
    <ul class="list">
      for crop in past {
        <li>
          <div>
            <a href="/crops/{crop.id}">{crop.name}</a>
            <SampleMark is_sample={crop.is_sample}/>
            <small>{words.season(crop.need)}</small>
          </div>
        </li>
      }
    </ul>
  </details>
}
