// Where anyone moves an offer's remaining crates, when the harvest is early or late.
import calls { Seen }
import router
import widgets/toasts
import ../../share/moves { Direction, Distance, Shift }
import ../../share/supply { Source, Supply }
import ../../share/weekly { Weekly }
import ../../src/crops
import ../../src/dossiers { Dossier }
import ../../src/offers
import ./layout { Shell }
import ./parts { SampleMark, StageBadge, WeekList }
import ./second_look { DecisionFooter, OfferNotice, second_look }
import ./words

view MovingScreen(
  crop_id: Text,
  grower_id: Text,
  edit seen: Int? = none,
  edit direction: Direction = :later,
  edit weeks: Distance = 1,
) at "/crops/{crop_id}/offers/{grower_id}/move" in Shell {
  live dossier = await Server.dossiers.get(crop_id, grower_id)
  live supply = await Server.crops.get(crop_id)

  // Only this offer's own changes call for another look.
  live latest = @dossier.history.filter_map(it => it.revision).max() else 0
  live look = second_look(@latest, @seen, on.seen: @seen = value)

  source = @supply.source(grower_id) else return

  <title>"Move the harvest of {source.grower}"</title>
  <hgroup>
    <h1>
      "Move the harvest of {@supply.name}"
      <SampleMark is_sample={@supply.is_sample}/>
      " from {source.grower}"
      <SampleMark is_sample={source.is_sample}/>
    </h1>
    <p><StageBadge stage={@dossier.stage}/>" {words.price(@dossier.price)}"</p>
  </hgroup>
  if @dossier.stage is :refused {
    <p class="alert">
      "This grower has refused. "
      <a href="/crops/{crop_id}/offers/{grower_id}">"Back to the offer"</a>
    </p>
    return
  }
  if @look.is_due { <OfferNotice look={@look} history={@dossier.history}/> }
  <MovingForm
    dossier={@dossier}
    supply={@supply}
    source={source}
    look={@look}
    direction={edit @direction}
    weeks={edit @weeks}
  />
}

// The crates come from `dossier`, so that they're those of the version that's sent.
view MovingForm(
  dossier: Dossier,
  supply: Supply,
  source: Source,
  look: second_look,
  edit direction: Direction,
  edit weeks: Distance,
) {
  live shift = Shift { direction: @direction, weeks: @weeks }
  live refusal = @shift.refusal(dossier.offered, source.agreed, supply.this_week)

  <form
    class="card roomy"
    on.submit={
      // allow(unchecked-edit): After a change, the button is disabled until they've looked again.
      await Server.offers.move_harvest(Seen.of(dossier.seen), @shift)
      toasts.show("The harvest of {source.grower} is moved.", kind: :success)
      router.push("/crops/{supply.crop_id}/offers/{source.grower_id}")
    }
  >
    <div class="fields">
      <label>
        "Which way"
        <select value={edit @direction}>
          <option value="earlier">"Earlier"</option>
          <option value="later">"Later"</option>
        </select>
      </label>
      <label>
        "How far"
        <select value={edit @weeks}>
          for count in 1..=moves.farthest {
            <option value={count}>{count.with_noun("week", "weeks")}</option>
          }
        </select>
      </label>
    </div>
    if source.stage is :signed {
      <p class="muted">
        "Agreed: {words.delivery(source.listed(supply.this_week))}. A move doesn't change the agreement, and only spare crates get credit."
      </p>
    }
    <Harvest heading="Now" supply={supply} source={source} offered={dossier.offered}/>
    if @refusal is some(why) {
      <p class="alert danger" role="alert">{why}</p>
    } else {
      <Harvest
        heading="If it's moved {@shift.label()}"
        supply={supply}
        source={source}
        offered={@shift.applied_to(dossier.offered, supply.this_week)}
      />
    }
    <DecisionFooter look={look} accept="Confirm the move" is_ready={@refusal is none}>
      <button
        type="button"
        on.click={router.push("/crops/{supply.crop_id}/offers/{source.grower_id}")}
      >
        "Cancel"
      </button>
    </DecisionFooter>
  </form>
}

// The grower's weeks and credit, if these were the crates that they offered.
view Harvest(heading: Text, supply: Supply, source: Source, offered: Weekly) {
  live credit = supply.outlook().credit(Source { ..source, offered }.spare())

  <hgroup>
    <h2>{heading}</h2>
    <p>"{words.delivery(offered)} · " <b>"Credit {@credit.with_commas()}"</b></p>
  </hgroup>
  <WeekList crates={offered}/>
}
