// A crop's growers, ranked by the shortage that their unsigned crates would remove.
import ../../share/outlook { Outlook }
import ../../share/ranking
import ../../share/ranking { Ranked }
import ../../share/supply { Source, Supply }
import ../../share/weeks
import ./parts { AmendLink, OfferStrip, SampleMark, StageBadge }
import ./words

// `tried` has the ids of the growers who are on the chart as if they had signed.
pub view RankingList(supply: Supply, is_manager: Bool, edit tried: List<Text>) {
  live now = supply.outlook()
  live ranked = ranking.rank(@now, supply.prospects())
  live top = @ranked.flat_map(it => it.prospect.offered.crates.values()).max() else 0

  fn set_tried(id: Str, is_tried: Bool) {
    @tried.retain(other => other != id)
    if is_tried { @tried.push(id) }
  }

  <hgroup>
    <h2>"Who would remove the most shortage"</h2>
    <p>"A grower gets credit in each week only up to that week's shortage."</p>
  </hgroup>
  if @ranked.is_empty() {
    <p class="empty">"There are no open offers for this crop."</p>
  }
  <ol class="list ranking">
    for i, entry in @ranked key entry.prospect.id {
      source = supply.source(entry.prospect.id) else continue
      <li>
        <input
          type="checkbox"
          aria-label="Try {source.grower} on the chart"
          checked={@tried.has(source.grower_id)}
          on.change={set_tried(source.grower_id, checked)}
        />
        <span class="place">"{i + 1}"</span>
        <Summary crop_id={supply.crop_id} source={source} now={@now} is_manager={is_manager}/>
        <OfferStrip now={@now} offered={entry.prospect.offered} top={@top}/>
        <Credit entry={entry} is_signed={source.stage is :signed}/>
      </li>
    }
  </ol>
}

view Summary(crop_id: Text, source: Source, now: Outlook, is_manager: Bool) {
  live helped = now.weeks_helped(source.spare())

  <div class="summary">
    <a href="/crops/{crop_id}/offers/{source.grower_id}">{source.grower}</a>
    <SampleMark is_sample={source.is_sample}/>
    " "
    <StageBadge stage={source.stage}/>
    if is_manager and source.stage is :signed {
      <AmendLink crop_id={crop_id} grower_id={source.grower_id} grower={source.grower}/>
    }
    <small>
      if source.offered.is_empty() {
        {words.delivery(source.offered)}
      } else if @helped.is_empty() {
        "Only offers weeks that aren't short"
      } else {
        "Helps in {weeks.runs_label(@helped)}"
      }
    </small>
  </div>
}

view Credit(entry: Ranked, is_signed: Bool) {
  live called: Str = if is_signed { "spare" } else { "offered" }

  <p class="credit" class.muted={entry.credit == 0}>
    <b>{entry.credit.with_commas()}</b>
    <small>"of {entry.prospect.offered.total().with_commas()} {@called}"</small>
  </p>
}
