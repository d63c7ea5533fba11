// Where a manager takes a last look at an offer, and signs some or all of it.
import calls { Seen }
import drafts
import editing { Draft }
import router
import widgets/toasts
import ../../share/supply { Source, Supply }
import ../../src/agreements
import ./layout { Shell }
import ./parts { SampleMark }
import ./proposal { Proposal, Typed }
import ./proposal_parts { obstacle, ProposalFields, ProposalImpact, rows_of }
import ./second_look { SecondLook }

// A screen loses its vars at a reload, or if its query is refused for a while. So `seen` keeps the
// reviewed revision in the address.
view SigningScreen(
  crop_id: Text,
  grower_id: Text,
  edit seen: Int? = none,
) at "/crops/{crop_id}/offers/{grower_id}/sign" in Shell {
  live supply = await Server.agreements.review(crop_id, grower_id)

  // The figures follow other people's changes, but this doesn't, since the manager may have made up
  // their mind on the old ones. It only moves on when they say that they've looked again. A link
  // can't vouch for a revision that's still to come.
  var reviewed = min(@seen else @supply.revision, @supply.revision)

  task keep_in_address {
    restart on @reviewed

    @seen = @reviewed
  }

  source = @supply.source(grower_id) else return

  <title>"Sign {source.grower}"</title>
  <hgroup>
    <h1>
      "Sign {source.grower}"
      <SampleMark is_sample={source.is_sample}/>
      " for {@supply.name}?"
      <SampleMark is_sample={@supply.is_sample}/>
    </h1>
    <p>"{source.stage.label} · looked after by {source.buyer}"</p>
  </hgroup>
  if not source.stage.is_open {
    <p class="alert">
      if source.stage is :signed {
        "This agreement has been signed. "
      } else {
        "This grower has refused. "
      }
      <a href="/crops/{crop_id}">"Back to {@supply.name}"</a>
    </p>
    return
  }
  if @supply.revision != @reviewed {
    <SecondLook crop_id={crop_id} reviewed={@reviewed} on.done={@reviewed = @supply.revision}/>
  }
  <SigningForm supply={@supply} source={source} reviewed={@reviewed}/>
}

view SigningForm(supply: Supply, source: Source, reviewed: Int) {
  var draft = Draft<List<Typed>>.blank()
  live proposal = Proposal.of(supply, source, rows_of(@draft))
  live hindrance =
    obstacle(@proposal, supply.revision != reviewed, "At least one crate must be signed.")

  <ProposalImpact supply={supply} source={source} proposal={@proposal}/>
  <form
    class="card roomy"
    edits={edit @draft}
    key={source.grower_id}
    on.submit={
      // allow(unchecked-edit): A refresh never changes `reviewed`. Only another look does.
      await Server.agreements.sign(
        supply.crop_id,
        source.grower_id,
        Seen.of(reviewed),
        @proposal.cells(),
      )
      form.reset()
      toasts.show("{source.grower} is signed for {supply.name}.", kind: :success)
      router.push("/crops/{supply.crop_id}")
    }
  >
    <h2>"Crates to sign in each week"</h2>
    <drafts.Autosave name="signing"/>
    <ProposalFields typed={edit @draft} source={source} proposal={@proposal}/>
    <footer>
      if @hindrance is some(why) { <span class="warning">{why}</span> }
      <button class="primary" disabled={@hindrance is not none}>"Sign the agreement"</button>
      <button
        type="button"
        on.click={
          form.reset()
          router.push("/crops/{supply.crop_id}/offers/{source.grower_id}")
        }
      >
        "Not now"
      </button>
    </footer>
  </form>
}
