// Recording what a grower could supply, and changing it.
import calls { Edit }
import drafts
import editing { Draft }
import router
import ../../share/cells
import ../../share/supply { Supply }
import ../../share/weekly { Weekly }
import ../../src/crops
import ../../src/growers
import ../../src/offers { TermsForm }
import ./grower_choice { GrowerChoice }
import ./layout { BareShell, Field, Shell }
import ./parts { SampleMark }
import ./saved_weeks { SavedWeeksEditor }
import ./weeks_editor { WeekNotes, WeeksEditor }

// GrowerChoice looks after `grower` and `added`. Shell would list the other growers' drafts without
// saying whose they are, so this does without it.
view NewOfferScreen(
  crop_id: Text,
  edit grower: Text = "",
  edit added: Text? = none,
) at "/crops/{crop_id}/new-offer" in BareShell {
  live supply = await Server.crops.get(crop_id)
  live everyone = await Server.growers.list()
  live notes = WeekNotes { now: @supply.outlook() }
  live season = cells.of(Weekly {}, weekly.span([@supply.need.since(@supply.this_week)]))
  var draft = Draft<TermsForm>.blank().preset((edit terms) => terms.crates.set(@season))

  // Returns the grower's id.
  fn add(typed: TermsForm, grower_id: Text) -> Text {
    await Server.offers.add(crop_id, grower_id, typed)
    grower_id
  }

  <title>"Add an offer of {@supply.name}"</title>
  <h1>"Add an offer of {@supply.name}"<SampleMark is_sample={@supply.is_sample}/></h1>
  <form
    id={grower_choice.form_id}
    class="roomy"
    edits={edit @draft}
    key={crop_id}
    on.submit={
      grower_id = await add(form)
      form.reset()
      router.push("/crops/{crop_id}/offers/{grower_id}")
    }
  >
    <drafts.Autosave name={grower_choice.draft_name(@grower)}/>
    <div class="fields">
      <GrowerChoice
        grower={edit @grower}
        added={edit @added}
        figures={edit @draft}
        supply={@supply}
        everyone={@everyone}
      />
      <PriceField terms={edit @draft}/>
    </div>
    <CratesHeading supply={@supply}/>
    <WeeksEditor
      rows={edit @draft.crates}
      this_week={@supply.this_week}
      always_shown={@supply.need.since(@supply.this_week).weeks()}
      notes={@notes}
      save_label="Add the offer"
      on.cancel={router.push("/crops/{crop_id}")}
    />
  </form>
}

view EditOfferScreen(
  crop_id: Text,
  grower_id: Text,
) at "/crops/{crop_id}/offers/{grower_id}/edit" in Shell {
  live saved = await Server.offers.form(crop_id, grower_id)
  live supply = await Server.crops.get(crop_id)
  live grower = @supply.source(grower_id)?.grower else ""
  live is_signed = @supply.source(grower_id)?.stage == :signed
  live agreed = @supply.source(grower_id)?.agreed else Weekly {}
  live notes = WeekNotes { agreed: @agreed, now: @supply.outlook() }
  live terms = saved_weeks.widen_offer(@saved, @supply.this_week)
  var draft = Draft.of(@terms.whole)

  fn save(change: Edit<TermsForm>) {
    _ = await Server.offers.update(crop_id, grower_id, @terms.for_server(change))
  }

  <title>"{@supply.name} from {@grower}"</title>
  <h1>{@supply.name}<SampleMark is_sample={@supply.is_sample}/>" from {@grower}"</h1>
  <form
    class="roomy"
    edits={edit @draft}
    key={grower_id}
    on.submit={
      await save(form)
      form.reset()
      router.push("/crops/{crop_id}/offers/{grower_id}")
    }
  >
    <drafts.Autosave name="offer"/>
    if @is_signed {
      <p class="alert">
        "This offer is signed, so its price is fixed, and no week can go below what's agreed. Changing it doesn't change the agreement."
      </p>
    }

    // A price that was typed before the signing stays open, so that it can be put back.
    <div class="fields">
      <PriceField
        terms={edit @draft}
        is_fixed={@is_signed and @draft.price.text() == Draft.of(@saved).price.text()}
      />
    </div>
    <CratesHeading supply={@supply}/>
    <SavedWeeksEditor
      rows={edit @draft.crates}
      saved={cells.to_weekly(@saved.crates)}
      this_week={@supply.this_week}
      always_shown={@supply.need.since(@supply.this_week).weeks()}
      notes={@notes}
      on.cancel={router.push("/crops/{crop_id}/offers/{grower_id}")}
    />
  </form>
}

view PriceField(edit terms: Draft<TermsForm>, is_fixed: Bool = false) {
  <Field
    label="Price of a crate in €"
    inputmode="decimal"
    readonly={is_fixed}
    value={edit @terms.price}
  />
}

view CratesHeading(supply: Supply) {
  <hgroup>
    <h2>"Crates they could supply in each week"</h2>
    if not supply.crate.is_blank() { <p>"A crate holds {supply.crate}."</p> }
  </hgroup>
}
