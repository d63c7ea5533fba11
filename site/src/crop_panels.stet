// What goes beside a crop's ranking.
import ../../share/ranking
import ../../share/stages { Stage }
import ../../share/supply { Supply }
import ../../share/weeks
import ./parts { AmendLink, SampleMark, StageBadge }
import ./words

pub view ShortlistPanel(supply: Supply, is_manager: Bool, on.show: List<Text>) {
  live chosen = ranking.shortlist(supply.outlook(), supply.prospects())
  live unfilled = @chosen.rest.shortage()

  <div class="card stack shortlist">
    <h2>"To fill the season"</h2>
    if not @chosen.picks.is_empty() {
      <small class="muted">"Each counts only what those above would leave short."</small>
      <ol>
        for pick in @chosen.picks key pick.prospect.id {
          <li>
            <div class="pick">
              <span>
                if supply.source(pick.prospect.id) is some(source) {
                  {source.grower}
                  <SampleMark is_sample={source.is_sample}/>
                  if source.stage is :signed {
                    " "
                    <StageBadge stage={:signed}/>
                    if is_manager {
                      <AmendLink
                        crop_id={supply.crop_id}
                        grower_id={source.grower_id}
                        grower={source.grower}
                      />
                    }
                  }
                }
              </span>
              <b>" +{pick.credit.with_commas()}"</b>
            </div>
          </li>
        }
      </ol>
    }
    if @unfilled > 0 {
      <p>
        "The open offers leave "
        <b class="shortage">{words.crates(@unfilled)}</b>
        " short. Look for new growers for {weeks.runs_label(@chosen.rest.short_weeks())}."
      </p>
    } else if @chosen.picks.is_empty() {
      <p>"Every remaining week is covered."</p>
    } else {
      <p>"That would cover every remaining week."</p>
    }
    if not @chosen.picks.is_empty() {
      <button on.click={on.show(@chosen.picks.map(pick => pick.prospect.id))}>
        "Try these on the chart"
      </button>
    }
  </div>
}

// Lists the growers who have signed, or those who have refused.
pub view SettledPanel(supply: Supply, stage: Stage) {
  live settled = supply.sources.filter(source => source.stage == stage)

  if not @settled.is_empty() {
    <div>
      <h2>{stage.label}</h2>
      <ul class="list" aria-label={stage.label}>
        for source in @settled {
          <li>
            <div>
              <a href="/crops/{supply.crop_id}/offers/{source.grower_id}">{source.grower}</a>
              <SampleMark is_sample={source.is_sample}/>
              <small>{words.delivery(source.listed(supply.this_week))}</small>
            </div>
          </li>
        }
      </ul>
    </div>
  }
}
