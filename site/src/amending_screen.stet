// Where a manager changes an agreement's remaining weeks.
import calls { Seen }
import drafts
import editing { Draft }
import router
import widgets/toasts
import ../../share/supply { Source, Supply }
import ../../share/weeks
import ../../src/agreements
import ../../src/book { Note }
import ./layout { Shell }
import ./parts { SampleMark }
import ./proposal { Proposal, Typed }
import ./proposal_parts { obstacle, ProposalFields, ProposalImpact, rows_of }
import ./second_look { DecisionFooter, second_look, SupplyNotice }

data AmendmentDraft { figures: List<Typed> = [], reason: Note, can_still_supply: Bool? = none }

view AmendingScreen(
  crop_id: Text,
  grower_id: Text,
  edit seen: Int? = none,
) at "/crops/{crop_id}/offers/{grower_id}/amend" in Shell {
  live supply = await Server.agreements.review(crop_id, grower_id)
  live look = second_look(@supply.revision, @seen, on.seen: @seen = value)

  source = @supply.source(grower_id) else return

  <title>"Amend the agreement with {source.grower}"</title>
  <hgroup>
    <h1>
      "Amend the agreement with {source.grower}"
      <SampleMark is_sample={source.is_sample}/>
      " for {@supply.name}"
      <SampleMark is_sample={@supply.is_sample}/>
    </h1>
    <p>"The chart has this agreement in gold, on top of the others."</p>
  </hgroup>
  if source.stage is not :signed {
    <p class="alert">
      "There's no agreement to amend. "
      <a href="/crops/{crop_id}/offers/{grower_id}">"Back to the offer"</a>
    </p>
    return
  }
  if @look.is_due { <SupplyNotice look={@look} crop_id={crop_id}/> }
  <AmendingForm supply={@supply} source={source} look={@look}/>
}

view AmendingForm(supply: Supply, source: Source, look: second_look) {
  var draft = Draft<AmendmentDraft>.blank()
  live proposal = Proposal.of(supply, source, rows_of(@draft.figures))
  live cut_weeks = @proposal.cut_weeks()
  live hindrance = obstacle(
    @proposal,
    if @cut_weeks.is_empty() {
      "Enter the crates to agree."
    } else {
      "To cut everything, end the agreement instead."
    },
  )

  // Returns whether anything changed.
  fn amend(typed: AmendmentDraft) -> Bool {
    // allow(unchecked-edit): A refresh never changes `reviewed`. Only another look does.
    await Server.agreements.amend(
      supply.crop_id,
      source.grower_id,
      Seen.of(look.reviewed),
      @proposal.cells(),
      typed.reason,
      typed.can_still_supply,
    )
  }

  <ProposalImpact supply={supply} source={source} proposal={@proposal}/>
  <form
    class="card roomy"
    edits={edit @draft}
    key={source.grower_id}
    on.submit={
      is_changed = await amend(form)
      form.reset()
      if is_changed {
        toasts.show("The agreement with {source.grower} is amended.", kind: :success)
      } else {
        toasts.show("The remaining weeks are as they were, so nothing was recorded.")
      }

      router.push("/crops/{supply.crop_id}")
    }
  >
    <h2>"Crates agreed in each week"</h2>
    <drafts.Autosave name="amendment"/>
    <ProposalFields typed={edit @draft.figures} source={source} proposal={@proposal}/>
    if not @cut_weeks.is_empty() {
      <fieldset>
        <legend>
          "Can {source.grower} still supply the crates that are cut in {weeks.runs_label(@cut_weeks)}?"
        </legend>
        <label>
          <input type="radio" value="true" checked={edit @draft.can_still_supply}/>
          "Yes, keep them on offer"
        </label>
        <label>
          <input type="radio" value="false" checked={edit @draft.can_still_supply}/>
          "No, drop the offer to what's agreed in those weeks"
        </label>
      </fieldset>
    }
    <div><label>"Why" <textarea value={edit @draft.reason} required></textarea></label></div>
    <DecisionFooter
      look={look}
      accept="Save the amendment"
      is_ready={@hindrance is none}
      obstacle={@hindrance}
    >
      <button
        type="button"
        on.click={
          form.reset()
          router.push("/crops/{supply.crop_id}/offers/{source.grower_id}")
        }
      >
        "Not now"
      </button>
    </DecisionFooter>
  </form>
}
