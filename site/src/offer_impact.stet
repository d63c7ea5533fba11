// What taking some of one grower's crates would do to a crop's season.
import ../../share/outlook { Outlook }
import ../../share/supply { Supply }
import ../../share/weekly { Weekly }
import ../../share/weeks
import ./supply_chart { SupplyChart }

// `others` is the outlook without that grower's remaining weeks. `called` is what to call their
// crates, and the children are more figures.
pub view OfferImpact(
  supply: Supply,
  others: Outlook,
  crates: Weekly,
  called: Str,
  children: view() = view() {},
) {
  live trial = others.after_signing(crates)
  live credit = others.credit(crates)

  <dl class="stats">
    <div>
      <dt>"Would fill"</dt>
      <dd>{@credit.with_commas()}</dd>
      <dd>
        if @credit == 0 {
          "crates of shortage"
        } else {
          "in {weeks.runs_label(others.weeks_helped(crates))}"
        }
      </dd>
    </div>
    <div>
      <dt>"Surplus"</dt>
      <dd>{(crates.total() - @credit).with_commas()}</dd>
      <dd>"of {crates.total().with_commas()} {called}"</dd>
    </div>
    <div>
      <dt>"Short after"</dt>
      <dd>{@trial.shortage().with_commas()}</dd>
      <dd>"from {supply.outlook().shortage().with_commas()} now"</dd>
    </div>
    children()
  </dl>
  <SupplyChart now={others} trial={@trial} this_week={supply.this_week}/>
}
