// Whom a new offer is from, and how its unsaved figures stay with that grower.
//
// The form stores a draft for each grower, and starts afresh whenever its draft's name changes. So
// when another grower is chosen, the figures are carried over, in this order:
//
// 1. `choose` picks them up, and changes the grower, and so the draft's name.
// 2. The form starts afresh under that name.
// 3. `put_down` enters them again, and the form stores them there.
// 4. `put_down` discards the draft that they came from.
//
// A grower who isn't in the book is added on another screen, so two steps come before those:
//
// a. `return_address` leads back to the earlier grower's form, with the new one as `added`.
// b. Once that form has put its figures back, `choose_added` chooses the new one.
import drafts
import editing { Draft }
import form_state
import ../../share/supply { Supply }
import ../../src/growers { ListedGrower }
import ../../src/offers { TermsForm }
import ./grower_picker { GrowerPicker }

// The form has to have this id, and to store its draft under `draft_name`.
pub const form_id = "new-offer"

pub fn draft_name(grower_id: Str) -> Text { "new offer {grower_id}".trim() }

pub fn return_address(crop_id: Str, earlier_id: Str, added_id: Str) -> Href {
  "/crops/{crop_id}/new-offer?grower={earlier_id}&added={added_id}"
}

data Carried { figures: Draft<TermsForm>, left: drafts.Summary }

// `grower` and `added` are ids, which the screen keeps in its address. `figures` is its draft.
pub view GrowerChoice(
  edit grower: Text,
  edit added: Text?,
  edit figures: Draft<TermsForm>,
  supply: Supply,
  everyone: List<ListedGrower>,
) {
  // The stored draft that the form has, or is about to put back.
  live stored = drafts.all.first_where(it => it.has_form and not it.can_continue)
  var carried: Carried? = none

  task choose_added {
    run while @added is not none and (@stored is none or form_state.is_dirty(form_id))

    choose(@added.take() else return)
  }

  fn choose(id: Text) {
    if id == @grower { return }
    if @stored is some(left) { @carried = Carried { figures: @figures, left } }
    @grower = id
  }

  task put_down {
    run while @carried is some(it) and @stored?.id != it.left.id

    arrived = copy (@carried else return)
    @figures = arrived.figures
    await sleep(0ms)  // Until the form has stored them, discarding its last draft would clear it.
    drafts.discard(arrived.left)
    @carried = none
  }

  <div class="stack tight">
    <GrowerPicker
      choices={everyone.filter(
        it => it.is_sample == supply.is_sample and supply.source(it.id) is none
      )}
      chosen={@grower}
      on.choose={choose(value)}
    />
    if supply.is_sample {
      <small class="muted">"A sample crop only takes offers from sample growers."</small>
    } else {
      <a href="/new-grower?crop={supply.crop_id}&grower={@grower}">"They aren't in the book yet"</a>
    }
  </div>
}
