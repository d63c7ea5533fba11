// One crop's season, and who could fill the rest of it.
import widgets/tabs
import ../../share/costs { Cost }
import ../../share/outlook { Outlook, percent_covered }
import ../../share/supply { Source, Supply }
import ../../share/weeks
import ../../src/account
import ../../src/crops
import ./crop_panels { SettledPanel, ShortlistPanel }
import ./layout { Shell }
import ./parts { SampleMark }
import ./plan_screens { RepeatButton }
import ./ranking_list { RankingList }
import ./supply_chart { SupplyChart }
import ./timeline { Timeline }
import ./week_table { WeekTable }
import ./words

table Part | label: Str {
  growers  | "Who could help"
  weeks    | "Week by week"
  history  | "History"
}

view CropScreen(id: Text, edit part: Part = :growers) at "/crops/{id}" in Shell {
  live supply = await Server.crops.get(id)
  live is_manager = await Server.account.is_manager()
  var tried: List<Text> = []
  live now = @supply.outlook()
  live cost = @supply.cost()
  live trial = @supply.outlook_with(@tried)
  live tried_sources =
    @supply.prospects().filter(it => @tried.has(it.id)).filter_map(it => @supply.source(it.id))

  <title>{@supply.name}</title>
  <header>
    <hgroup>
      <h1>{@supply.name}<SampleMark is_sample={@supply.is_sample}/></h1>
      <p>
        {words.season(@supply.need)}
        if not @supply.crate.is_blank() { " · a crate holds {@supply.crate}" }
      </p>
    </hgroup>
    if @is_manager {
      <RepeatButton supply={@supply}/>
      <a class="button" href="/crops/{id}/need">"Change the need"</a>
    }
    if not @supply.is_over() {
      <a class="button primary" href="/crops/{id}/new-offer">"Add an offer"</a>
    }
  </header>
  if @supply.is_over() {
    <p class="alert">"This season is over."</p>

    // An agreement can run on after the need has stopped.
    if @cost.priced + @cost.unpriced > 0 { <dl class="stats"><CostFigure cost={@cost}/></dl> }
  } else {
    <Figures now={@now} cost={@cost}/>
  }
  <SupplyChart now={@now} trial={@trial} this_week={@supply.this_week}/>
  <p class="trial row" role="status">
    if not @tried_sources.is_empty() {
      "With {whom(@tried_sources)}: {words.crates(@now.shortage() - @trial.shortage())} filled, {@trial.shortage().with_commas()} still short."
      <button class="small" on.click={@tried = []}>"Clear"</button>
    } else if @part is :growers and not @supply.prospects().is_empty() {
      <span class="muted">"Tick any of the growers below to try them on the chart."</span>
    }
  </p>
  <tabs.Tabs
    id="crop"
    aria-label="Details"
    items={Part.all}
    selected={@part}
    on.select={@part = value}
  >
    view label(choice) { {choice.label} }
  </tabs.Tabs>
  <tabs.Panel id="crop">
    match @part {
      :growers => <Growers supply={@supply} is_manager={@is_manager} tried={edit @tried}/>
      :weeks => <WeekTable supply={@supply}/>
      :history => <History id={id}/>
    }
  </tabs.Panel>
}

// As in "2 more growers and the spare crates of 1 signed grower".
fn whom(tried: [Source]) -> Text {
  signed = tried.count(source => source.stage is :signed)
  var parts = List<Text>()
  if tried.size > signed {
    parts.push((tried.size - signed).with_noun("more grower", "more growers"))
  }

  if signed > 0 {
    parts.push("the spare crates of {signed.with_noun("signed grower", "signed growers")}")
  }

  parts.join(" and ")
}

view Growers(supply: Supply, is_manager: Bool, edit tried: List<Text>) {
  <div class="columns">
    <div class="wide stack">
      <RankingList supply={supply} is_manager={is_manager} tried={edit @tried}/>
    </div>
    <div class="stack">
      if not supply.is_over() {
        <ShortlistPanel supply={supply} is_manager={is_manager} on.show={@tried = value}/>
      }
      <SettledPanel supply={supply} stage={:signed}/>
      <SettledPanel supply={supply} stage={:refused}/>
    </div>
  </div>
}

view History(id: Text) {
  live story = Server.crops.story(id)

  <Timeline happenings={@story else []}/>
}

view Figures(now: Outlook, cost: Cost) {
  live short_weeks = now.short_weeks()
  live wanted_weeks = now.remaining().count(balance => balance.need > 0)

  <dl class="stats">
    <div>
      <dt>"Crates short"</dt>
      <dd class.shortage={now.shortage() > 0}>{now.shortage().with_commas()}</dd>
      <dd>"of {now.need().with_commas()} still wanted"</dd>
    </div>
    <div>
      <dt>"Weeks short"</dt>
      <dd>"{@short_weeks.size} of {@wanted_weeks}"</dd>
      <dd>
        if @short_weeks.is_empty() {
          "Every week is covered"
        } else {
          {weeks.runs_label(@short_weeks)}
        }
      </dd>
    </div>
    <div>
      <dt>"Signed"</dt>
      <dd>"{percent_covered(now.need(), now.shortage())}%"</dd>
      <dd>"of the remaining need"</dd>
    </div>
    <CostFigure cost={cost}/>
  </dl>
}

view CostFigure(cost: Cost) {
  <div>
    <dt>"Cost"</dt>
    <dd>{words.cost(cost)}</dd>
    <dd>
      if cost.priced > 0 and cost.unpriced > 0 {
        "for {words.crates(cost.priced)} to come, plus {words.crates(cost.unpriced)} with no price"
      } else {
        "for {words.crates(cost.priced + cost.unpriced)} to come"
      }
    </dd>
  </div>
}
