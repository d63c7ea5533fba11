// Where a manager takes a last look at an offer, and signs it.
import calls { Seen }
import router
import widgets/toasts
import ../../share/cells
import ../../share/supply { Source, Supply }
import ../../src/agreements
import ../../src/crops
import ./layout { Shell }
import ./offer_impact { OfferImpact }
import ./parts { SampleMark, WeekList }
import ./timeline { Timeline }
import ./words

// A screen loses its vars at a reload, or if its query is refused for a while. So `seen` keeps the
// reviewed revision in the address.
view SigningScreen(
  crop_id: Text,
  grower_id: Text,
  edit seen: Int? = none,
) at "/crops/{crop_id}/offers/{grower_id}/sign" in Shell {
  live supply = await Server.agreements.review(crop_id, grower_id)

  // The figures follow other people's changes, but this doesn't, since the manager may have made up
  // their mind on the old ones. It only moves on when they say that they've looked again. A link
  // can't vouch for a revision that's still to come.
  var reviewed = min(@seen else @supply.revision, @supply.revision)

  task keep_in_address {
    restart on @reviewed

    @seen = @reviewed
  }

  source = @supply.source(grower_id) else return

  <title>"Sign {source.grower}"</title>
  <hgroup>
    <h1>
      "Sign {source.grower}"
      <SampleMark is_sample={source.is_sample}/>
      " for {@supply.name}?"
      <SampleMark is_sample={@supply.is_sample}/>
    </h1>
    <p>"{source.stage.label} · looked after by {source.buyer}"</p>
  </hgroup>
  if not source.stage.is_open {
    <p class="alert">
      if source.stage is :signed {
        "This agreement has been signed. "
      } else {
        "This grower has refused. "
      }
      <a href="/crops/{crop_id}">"Back to {@supply.name}"</a>
    </p>
    return
  }
  if @supply.revision != @reviewed {
    <SecondLook crop_id={crop_id} reviewed={@reviewed} on.done={@reviewed = @supply.revision}/>
  }
  <OfferImpact supply={@supply} source={source}/>
  <Agreement supply={@supply} source={source} reviewed={@reviewed}/>
}

view SecondLook(crop_id: Text, reviewed: Int, on.done) {
  live changes = Server.crops.changes_since(crop_id, reviewed)

  <div class="second-look stack" role="alert">
    <h2>"The supply has changed since you opened this screen"</h2>
    <Timeline happenings={@changes else []}/>
    <div class="row">
      <button on.click={on.done()}>"I've had another look"</button>
      <span>"The figures below are up to date."</span>
    </div>
  </div>
}

view Agreement(supply: Supply, source: Source, reviewed: Int) {
  live is_stale = supply.revision != reviewed

  <form
    class="card roomy"
    on.submit={
      // allow(unchecked-edit): A refresh never changes `reviewed`. Only another look does.
      await Server.agreements.sign(
        supply.crop_id,
        source.grower_id,
        Seen.of(reviewed),
        cells.spanning(source.offered),
      )
      toasts.show("{source.grower} is signed for {supply.name}.", kind: :success)
      router.push("/crops/{supply.crop_id}")
    }
  >
    <h2>"The agreement"</h2>
    <p>"{words.delivery(source.offered)} · {words.price(source.price)}"</p>
    <WeekList crates={source.offered}/>
    <footer>
      if @is_stale {
        <span class="warning">"First have another look at what has changed, above."</span>
      }
      <button class="primary" disabled={@is_stale or source.offered.is_empty()}>
        "Sign the agreement"
      </button>
      <button
        type="button"
        on.click={router.push("/crops/{supply.crop_id}/offers/{source.grower_id}")}
      >
        "Not now"
      </button>
    </footer>
  </form>
}
