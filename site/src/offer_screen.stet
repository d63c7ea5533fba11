// One grower's offer of one crop, and the story of the approach to them.
import ../../src/account
import ../../src/approaches
import ../../src/crops
import ../../src/dossiers { Dossier }
import ./grower_screen { ContactCard }
import ./layout { Shell }
import ./offer_impact { OfferImpact }
import ./parts { FollowUp, SampleMark, StageBadge, WeekList }
import ./spare_table { SpareTable }
import ./stage_controls { StageControls }
import ./talk_form { TalkForm }
import ./timeline { Timeline }
import ./words

view OfferScreen(crop_id: Text, grower_id: Text) at "/crops/{crop_id}/offers/{grower_id}" in Shell {
  live dossier = await Server.dossiers.get(crop_id, grower_id)
  live supply = await Server.crops.get(crop_id)
  live is_manager = await Server.account.is_manager()
  live signed = @supply.sources.first_where(it => it.grower_id == grower_id and it.stage is :signed)

  <title>"{@supply.name} from {@dossier.grower.name}"</title>
  <header>
    <hgroup>
      <h1 class="linked">
        <a href="/crops/{crop_id}">{@supply.name}</a>
        <SampleMark is_sample={@supply.is_sample}/>
        " from "
        <a href="/growers/{grower_id}">{@dossier.grower.name}</a>
        <SampleMark is_sample={@supply.source(grower_id)?.is_sample == true}/>
      </h1>
      <p>
        <StageBadge stage={@dossier.stage}/>
        if @signed is some(source) {
          " {words.delivery(source.listed(@supply.this_week))} · {source.spare().total().with_commas()} spare"
        } else {
          " {words.delivery(@dossier.offered)}"
        }
        " · {words.price(@dossier.price)}"
      </p>
    </hgroup>
    if @dossier.stage is not :refused {
      <a class="button" href="/crops/{crop_id}/offers/{grower_id}/edit">"Change the offer"</a>
      <a class="button" href="/crops/{crop_id}/offers/{grower_id}/move">"Move the harvest"</a>
      if @is_manager and @dossier.stage.is_open {
        <a class="button primary" href="/crops/{crop_id}/offers/{grower_id}/sign">
          "Review and sign"
        </a>
      } else if @is_manager {
        <a class="button primary" href="/crops/{crop_id}/offers/{grower_id}/amend">
          "Amend the agreement"
        </a>
      }
    }
  </header>
  <StageControls dossier={@dossier} is_manager={@is_manager}/>
  if @supply.source(grower_id) is some(source) and source.stage.is_open {
    <OfferImpact
      supply={@supply}
      others={@supply.outlook(also_shown: source.offered)}
      crates={source.offered}
      called="offered"
    />
  } else if @signed is some(source) and not source.offered.is_empty() {
    <SpareTable source={source}/>
  } else if not @dossier.offered.is_empty() {
    <WeekList crates={@dossier.offered}/>
  }
  <div class="columns">
    <div class="wide stack">
      <h2>"The approach so far"</h2>
      <TalkForm dossier={@dossier}/>
      <Timeline happenings={@dossier.history}/>
    </div>
    <div class="stack">
      <ContactCard profile={@dossier.grower}/>
      <BuyerCard dossier={@dossier}/>
    </div>
  </div>
}

view BuyerCard(dossier: Dossier) {
  <div class="card stack">
    <h2>"Looked after by {dossier.buyer}"</h2>
    if dossier.follow_up is some(day) {
      <p>"Follow up: " <FollowUp day={day} today={dossier.today}/></p>
    } else {
      <p class="muted">"No follow-up is planned."</p>
    }
    if not dossier.is_mine {
      <button
        on.click={await Server.approaches.take_over(dossier.seen.crop_id, dossier.seen.grower_id)}
      >
        "Take it over"
      </button>
    }
  </div>
}
