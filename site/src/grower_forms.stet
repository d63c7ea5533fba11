// Adding a grower, and changing their details.
import editing { Draft }
import router
import ../../src/book { Profile }
import ../../src/growers
import ./grower_choice
import ./layout { Field, Shell }
import ./parts { SampleMark }

// If the buyer came from a new offer's form, `crop` and `grower` are the ids that lead back to it.
view NewGrowerScreen(crop: Text? = none, grower: Text = "") at "/new-grower" in Shell {
  var draft = Draft<Profile>.blank()

  <title>"Add a grower"</title>
  <h1>"Add a grower"</h1>
  <form
    edits={edit @draft}
    key={1}
    on.submit={
      id = await Server.growers.add(form)
      form.reset()
      if crop is some(crop_id) {
        router.push(grower_choice.return_address(crop_id, grower, id))
      } else {
        router.push("/growers/{id}")
      }
    }
  >
    <ProfileFields profile={edit @draft}/>
    <footer>
      <button class="primary">"Add the grower"</button>
      <button type="button" on.click={router.return_to("/growers")}>"Cancel"</button>
    </footer>
  </form>
}

view EditGrowerScreen(id: Text) at "/growers/{id}/edit" in Shell {
  live grower = await Server.growers.get(id)
  var draft = Draft.of(@grower.profile)

  <title>"Edit {@grower.profile.name}"</title>
  <h1>"Edit {@grower.profile.name}"<SampleMark is_sample={@grower.is_sample}/></h1>
  <form
    edits={edit @draft}
    key={id}
    on.submit={
      await Server.growers.update(id, form)
      router.push("/growers/{id}")
    }
  >
    <ProfileFields profile={edit @draft}/>
    <footer>
      <button class="primary">"Save"</button>
      <button type="button" on.click={router.push("/growers/{id}")}>"Cancel"</button>
    </footer>
  </form>
}

view ProfileFields(edit profile: Draft<Profile>) {
  <div class="fields">
    <Field label="Farm" value={edit @profile.name} required/>
    <Field label="Contact" value={edit @profile.contact} autocomplete="off"/>
    <Field label="Town" value={edit @profile.town}/>
    <Field label="Distance in km" inputmode="numeric" value={edit @profile.distance}/>
    <Field label="Phone" type="tel" value={edit @profile.phone} autocomplete="off"/>
    <Field label="Email" type="email" value={edit @profile.email} autocomplete="off"/>
  </div>
  <label>"Remarks" <textarea value={edit @profile.remarks}></textarea></label>
}
