// The decisions that can be made about an approach. Each is sent with the offer as it was seen.
import calls
import router
import widgets/dialog
import ../../share/stages { Stage }
import ../../src/agreements
import ../../src/approaches
import ../../src/book { Note }
import ../../src/dossiers { Dossier }
import ../../src/offers

pub view StageControls(dossier: Dossier, is_manager: Bool) {
  live decision = calls.deciding_on(dossier.seen)
  var is_refusing = false
  var is_ending = false

  <div class="row">
    if dossier.stage.is_open {
      <div class="segmented" role="group" aria-label="Stage">
        for stage in Stage.all.filter(it => it.is_open) key stage {
          <button
            aria-pressed={stage == dossier.stage}
            on.click={await Server.approaches.set_stage(@decision.seen, stage)}
          >
            {stage.label}
          </button>
        }
      </div>
      <button on.click={@is_refusing = true}>"Record a refusal"</button>
    } else if dossier.stage is :refused {
      <button on.click={await Server.approaches.reopen(@decision.seen)}>
        "Reopen the approach"
      </button>
    } else if is_manager {
      <button on.click={@is_ending = true}>"End the agreement"</button>
    }
    if dossier.is_removable {
      <button
        class="ghost"
        on.click={
          if await dialog.confirm("Remove this offer?", accept: "Remove", is_destructive: true) {
            await Server.offers.remove(@decision.seen)
            router.push("/crops/{dossier.seen.crop_id}")
          }
        }
      >
        "Remove this offer"
      </button>
    }
  </div>
  if @is_refusing {
    <ReasonDialog
      title="{dossier.grower.name} refused"
      detail="They'll leave this crop's ranking. The approach can be reopened later."
      accept="Record the refusal"
      on.close={@is_refusing = false}
      on.accept={
        await Server.approaches.refuse(@decision.seen, value)
        @is_refusing = false
      }
    />
  }
  if @is_ending {
    <ReasonDialog
      title="End the agreement with {dossier.grower.name}?"
      detail="Their crates stop counting from this week on. The whole offer stays, and can be signed again."
      accept="End it"
      on.close={@is_ending = false}
      on.accept={
        await Server.agreements.end(@decision.seen, value)
        @is_ending = false
      }
    />
  }
}

view ReasonDialog(title: Str, detail: Str, accept: Str, on.accept: Note, on.close) {
  fn send(reason: Note) { await on.accept(reason) }

  <dialog.Dialog aria-label={title} on.close={on.close()}>
    <form on.submit={await send(form)}>
      <h2>{title}</h2>
      <p class="muted">{detail}</p>
      <div><label>"Why" <textarea name="reason" required autofocus></textarea></label></div>
      <footer>
        <button class="danger">{accept}</button>
        <button type="button" on.click={on.close()}>"Cancel"</button>
      </footer>
    </form>
  </dialog.Dialog>
}
