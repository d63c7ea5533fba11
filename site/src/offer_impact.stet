// What signing one offer would do to its crop's season.
import ../../share/supply { Source, Supply }
import ../../share/weeks
import ./supply_chart { SupplyChart }

pub view OfferImpact(supply: Supply, source: Source) {
  live now = supply.outlook(also_shown: source.offered)
  live trial = @now.after_signing(source.offered)
  live credit = @now.credit(source.offered)

  <dl class="stats">
    <div>
      <dt>"Would fill"</dt>
      <dd>{@credit.with_commas()}</dd>
      <dd>
        if @credit == 0 {
          "crates of shortage"
        } else {
          "in {weeks.runs_label(@now.weeks_helped(source.offered))}"
        }
      </dd>
    </div>
    <div>
      <dt>"Surplus"</dt>
      <dd>{(source.offered.total() - @credit).with_commas()}</dd>
      <dd>"of {source.offered.total().with_commas()} offered"</dd>
    </div>
    <div>
      <dt>"Short after"</dt>
      <dd>{@trial.shortage().with_commas()}</dd>
      <dd>"from {@now.shortage().with_commas()} now"</dd>
    </div>
  </dl>
  <SupplyChart now={@now} trial={@trial} this_week={supply.this_week}/>
}
