// Where a manager takes a last look at an offer, and signs some or all of it.
import calls { Seen }
import drafts
import editing { Draft }
import router
import widgets/toasts
import ../../share/supply { Source, Supply }
import ../../src/agreements
import ./layout { Shell }
import ./parts { SampleMark }
import ./proposal { Proposal, Typed }
import ./proposal_parts { obstacle, ProposalFields, ProposalImpact, rows_of }
import ./second_look { DecisionFooter, second_look, SupplyNotice }

view SigningScreen(
  crop_id: Text,
  grower_id: Text,
  edit seen: Int? = none,
) at "/crops/{crop_id}/offers/{grower_id}/sign" in Shell {
  live supply = await Server.agreements.review(crop_id, grower_id)
  live look = second_look(@supply.revision, @seen, on.seen: @seen = value)

  source = @supply.source(grower_id) else return

  <title>"Sign {source.grower}"</title>
  <hgroup>
    <h1>
      "Sign {source.grower}"
      <SampleMark is_sample={source.is_sample}/>
      " for {@supply.name}?"
      <SampleMark is_sample={@supply.is_sample}/>
    </h1>
    <p>"{source.stage.label} · looked after by {source.buyer}"</p>
  </hgroup>
  if not source.stage.is_open {
    <p class="alert">
      if source.stage is :signed {
        "This agreement has been signed. "
      } else {
        "This grower has refused. "
      }
      <a href="/crops/{crop_id}">"Back to {@supply.name}"</a>
    </p>
    return
  }
  if @look.is_due { <SupplyNotice look={@look} crop_id={crop_id}/> }
  <SigningForm supply={@supply} source={source} look={@look}/>
}

view SigningForm(supply: Supply, source: Source, look: second_look) {
  var draft = Draft<List<Typed>>.blank()
  live proposal = Proposal.of(supply, source, rows_of(@draft))
  live hindrance = obstacle(@proposal, "At least one crate must be signed.")

  <ProposalImpact supply={supply} source={source} proposal={@proposal}/>
  <form
    class="card roomy"
    edits={edit @draft}
    key={source.grower_id}
    on.submit={
      // allow(unchecked-edit): A refresh never changes `reviewed`. Only another look does.
      await Server.agreements.sign(
        supply.crop_id,
        source.grower_id,
        Seen.of(look.reviewed),
        @proposal.cells(),
      )
      form.reset()
      toasts.show("{source.grower} is signed for {supply.name}.", kind: :success)
      router.push("/crops/{supply.crop_id}")
    }
  >
    <h2>"Crates to sign in each week"</h2>
    <drafts.Autosave name="signing"/>
    <ProposalFields typed={edit @draft} source={source} proposal={@proposal}/>
    <DecisionFooter
      look={look}
      accept="Sign the agreement"
      is_ready={@hindrance is none}
      obstacle={@hindrance}
    >
      <button
        type="button"
        on.click={
          form.reset()
          router.push("/crops/{supply.crop_id}/offers/{source.grower_id}")
        }
      >
        "Not now"
      </button>
    </DecisionFooter>
  </form>
}
