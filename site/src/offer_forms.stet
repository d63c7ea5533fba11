// Recording what a grower could supply, and changing it.
import calls { Edit }
import drafts
import editing { Draft }
import form_state
import router
import text_search
import widgets/combobox
import ../../share/cells
import ../../share/outlook { Outlook }
import ../../share/supply { Supply }
import ../../share/weekly { Weekly }
import ../../share/weeks { Week }
import ../../src/crops
import ../../src/growers { ListedGrower }
import ../../src/offers { TermsForm }
import ./layout { Field, Shell }
import ./parts { SampleMark }
import ./saved_weeks { SavedWeeksEditor }
import ./weeks_editor { WeeksEditor }
import ./words

// `grower` is the id of the one who is chosen, and each has a draft of their own. `added` is the id
// of one who has just been added to take their place.
view NewOfferScreen(
  crop_id: Text,
  edit grower: Text = "",
  edit added: Text? = none,
) at "/crops/{crop_id}/new-offer" in Shell {
  live supply = await Server.crops.get(crop_id)
  live everyone = await Server.growers.list()
  live now = @supply.outlook()
  live season = cells.of(Weekly {}, weekly.span([@supply.need.since(@supply.this_week)]))
  var draft = Draft<TermsForm>.blank().preset((edit terms) => terms.crates.set(@season))

  // The stored draft that the form has, or is about to put back.
  live stored = drafts.all.first_where(it => it.has_form and not it.can_continue)

  // Figures that are following the buyer to another grower, and the draft that they've left.
  var carried: (Draft<TermsForm>, drafts.Summary)? = none

  // A jump through the browser's history can bring another grower's draft. The picker then has to
  // start over, or it would still have whoever was last picked.
  var picked: Text? = none
  live is_picker_current = @picked is none or @picked == @grower

  fn choose(id: Text) {
    if id == @grower { return }
    if @stored is some(left) { @carried = (@draft, left) }
    @grower = id
  }

  // The form starts afresh when its draft gets another name, so this waits for that.
  task bring_figures {
    run while @carried is some((_, kept)) and @stored?.id != kept.id

    (figures, left) = copy (@carried else return)
    @draft = figures
    await sleep(0ms)  // Until the form has stored them, discarding its last draft would clear it.
    drafts.discard(left)
    @carried = none
  }

  task choose_added {
    run while @added is not none and (@stored is none or form_state.is_dirty("new-offer"))

    choose(@added.take() else return)
  }

  // Returns the grower's id.
  fn add(typed: TermsForm, grower_id: Text) -> Text {
    await Server.offers.add(crop_id, grower_id, typed)
    grower_id
  }

  <title>"Add an offer of {@supply.name}"</title>
  <h1>"Add an offer of {@supply.name}"<SampleMark is_sample={@supply.is_sample}/></h1>
  <form
    id="new-offer"
    class="roomy"
    edits={edit @draft}
    key={crop_id}
    on.submit={
      grower_id = await add(form)
      form.reset()
      router.push("/crops/{crop_id}/offers/{grower_id}")
    }
  >
    <drafts.Autosave name={"new offer {@grower}".trim()}/>
    <div class="fields">
      <div class="stack tight">
        <GrowerPicker
          key={@is_picker_current}
          choices={@everyone.filter(
            it => it.is_sample == @supply.is_sample and @supply.source(it.id) is none
          )}
          chosen={@grower}
          on.choose={
            @picked = value
            choose(value)
          }
        />
        if @supply.is_sample {
          <small class="muted">"A sample crop only takes offers from sample growers."</small>
        } else {
          <a href="/new-grower?crop={crop_id}&grower={@grower}">"They aren't in the book yet"</a>
        }
      </div>
      <PriceField terms={edit @draft}/>
    </div>
    <CratesHeading supply={@supply}/>
    <WeeksEditor
      rows={edit @draft.crates}
      this_week={@supply.this_week}
      always_shown={@supply.need.since(@supply.this_week).weeks()}
      save_label="Add the offer"
      on.cancel={router.push("/crops/{crop_id}")}
    >
      view under_field(cell) { <ShortageNote now={@now} week={cell.week}/> }
    </WeeksEditor>
  </form>
}

view GrowerPicker(choices: List<ListedGrower>, chosen: Text, on.choose: Text) {
  var typed = ""
  live options = choices.map(grower => combobox.Option {
    value: grower.id,
    label: words.marked(
      if grower.town.is_blank() { grower.name } else { "{grower.name}, {grower.town}" },
      grower.is_sample,
    ),
  })

  <label>
    "Grower"
    <combobox.SearchableSelect
      name="grower_id"
      required
      mode={:auto_highlight}
      options={@options
        .filter(it => text_search.contains(it.label, @typed))
        .sorted_by(it => it.label)}
      initial={@options.first_where(it => it.value == chosen)}
      on.change={on.choose(@options.first_where(it => it.label == value)?.value else "")}
      on.search={@typed = value}
    />
  </label>
}

view EditOfferScreen(
  crop_id: Text,
  grower_id: Text,
) at "/crops/{crop_id}/offers/{grower_id}/edit" in Shell {
  live saved = await Server.offers.form(crop_id, grower_id)
  live supply = await Server.crops.get(crop_id)
  live grower = @supply.source(grower_id)?.grower else ""
  live is_signed = @supply.source(grower_id)?.stage == :signed
  live agreed = @supply.source(grower_id)?.agreed else Weekly {}
  live now = @supply.outlook()
  live terms = saved_weeks.widen_offer(@saved, @supply.this_week)
  var draft = Draft.of(@terms.whole)

  fn save(change: Edit<TermsForm>) {
    _ = await Server.offers.update(crop_id, grower_id, @terms.for_server(change))
  }

  <title>"{@supply.name} from {@grower}"</title>
  <h1>{@supply.name}<SampleMark is_sample={@supply.is_sample}/>" from {@grower}"</h1>
  <form
    class="roomy"
    edits={edit @draft}
    key={grower_id}
    on.submit={
      await save(form)
      form.reset()
      router.push("/crops/{crop_id}/offers/{grower_id}")
    }
  >
    <drafts.Autosave name="offer"/>
    if @is_signed {
      <p class="alert">
        "This offer is signed, so its price is fixed, and no week can go below what's agreed. Changing it doesn't change the agreement."
      </p>
    }

    // A price that was typed before the signing stays open, so that it can be put back.
    <div class="fields">
      <PriceField
        terms={edit @draft}
        is_fixed={@is_signed and @draft.price.text() == Draft.of(@saved).price.text()}
      />
    </div>
    <CratesHeading supply={@supply}/>
    <SavedWeeksEditor
      rows={edit @draft.crates}
      saved={cells.to_weekly(@saved.crates)}
      this_week={@supply.this_week}
      always_shown={@supply.need.since(@supply.this_week).weeks()}
      on.cancel={router.push("/crops/{crop_id}/offers/{grower_id}")}
    >
      view notes(week) {
        if @agreed.at(week) > 0 { <small>"{@agreed.at(week)} agreed"</small> }
        <ShortageNote now={@now} week={week}/>
      }
    </SavedWeeksEditor>
  </form>
}

view PriceField(edit terms: Draft<TermsForm>, is_fixed: Bool = false) {
  <Field
    label="Price of a crate in €"
    inputmode="decimal"
    readonly={is_fixed}
    value={edit @terms.price}
  />
}

view CratesHeading(supply: Supply) {
  <hgroup>
    <h2>"Crates they could supply in each week"</h2>
    if not supply.crate.is_blank() { <p>"A crate holds {supply.crate}."</p> }
  </hgroup>
}

view ShortageNote(now: Outlook, week: Week) {
  if now.shortage_in(week) > 0 {
    <small class="shortage">"{now.shortage_in(week)} short"</small>
  }
}
