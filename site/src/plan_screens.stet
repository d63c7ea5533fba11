// Where a manager adds a crop, and sets the crates wanted in each week.
import calls { Edit }
import drafts
import editing { Draft }
import router
import widgets/dialog
import ../../share/cells
import ../../share/supply { Supply }
import ../../src/crops
import ../../src/plans { PlanForm }
import ./layout { Field, Shell }
import ./parts { SampleMark }
import ./saved_weeks { SavedWeeksEditor }
import ./weeks_editor { WeeksEditor }

view NewCropScreen() at "/new-crop" in Shell {
  live this_week = await Server.plans.first_open_week()
  var draft = Draft<PlanForm>.blank()

  <title>"Add a crop"</title>
  <h1>"Add a crop"</h1>
  <form
    class="roomy"
    edits={edit @draft}
    key={1}
    on.submit={
      id = await Server.plans.add(form)
      form.reset()
      router.push("/crops/{id}")
    }
  >
    <drafts.Autosave name="new crop"/>
    <PlanFields plan={edit @draft}/>
    <WeeksEditor
      rows={edit @draft.need}
      this_week={@this_week}
      save_label="Add the crop"
      on.cancel={router.push("/")}
    />
  </form>
}

view PlanScreen(id: Text) at "/crops/{id}/need" in Shell {
  live saved = await Server.plans.form(id)
  live supply = await Server.crops.get(id)
  live plan = saved_weeks.widen_plan(@saved, @supply.this_week)
  var draft = Draft.of(@plan.whole)

  fn save(change: Edit<PlanForm>) { _ = await Server.plans.update(id, @plan.for_server(change)) }

  <title>"{@supply.name}: crates wanted"</title>
  <header>
    <h1>"{@supply.name}: crates wanted"<SampleMark is_sample={@supply.is_sample}/></h1>
    if @supply.sources.is_empty() { <RemoveButton supply={@supply}/> }
  </header>
  <form
    class="roomy"
    edits={edit @draft}
    key={id}
    on.submit={
      await save(form)
      form.reset()
      router.push("/crops/{id}")
    }
  >
    <drafts.Autosave name="need"/>
    <PlanFields plan={edit @draft}/>
    <SavedWeeksEditor
      rows={edit @draft.need}
      saved={cells.to_weekly(@saved.need)}
      this_week={@supply.this_week}
      on.cancel={router.push("/crops/{id}")}
    />
  </form>
}

view PlanFields(edit plan: Draft<PlanForm>) {
  <div class="fields">
    <Field label="Crop" value={edit @plan.name} required placeholder="Strawberries"/>
    <Field label="A crate holds" value={edit @plan.crate} placeholder="8 punnets of 250 g"/>
  </div>
  <h2>"Crates wanted in each week"</h2>
}

view RemoveButton(supply: Supply) {
  live decision = calls.deciding_on(supply.revision)

  <button
    class="ghost"
    on.click={
      detail = "Its history goes too, with every note in it."
      if await dialog.confirm(
        "Remove {supply.name}?",
        detail: detail,
        accept: "Remove",
        is_destructive: true,
      ) {
        await Server.plans.remove(supply.crop_id, @decision.seen)
        router.push("/")
      }
    }
  >
    "Remove this crop"
  </button>
}

pub view RepeatButton(supply: Supply) {
  <button
    class="ghost"
    on.click={
      offers: Str = if supply.is_sample { "sample growers' offers" } else { "offers" }
      detail = "This copies the need and the {offers} to the same weeks a year later. Every grower starts again at “To approach”."
      if await dialog.confirm(
        "Copy {supply.name} to next year?",
        detail: detail,
        accept: "Copy the season",
      ) {
        id = await Server.plans.repeat(supply.crop_id)
        router.push("/crops/{id}")
      }
    }
  >
    "Plan next year"
  </button>
}
