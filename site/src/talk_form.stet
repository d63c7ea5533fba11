// Records a call, a visit or an email, and when to follow it up.
import ../../src/approaches
import ../../src/dossiers { Dossier }
import ./layout { Field }

pub view TalkForm(dossier: Dossier) {
  // allow(unchecked-edit): The form only adds a note, and suggests today as its date.
  <form
    class="card roomy"
    on.submit={
      await Server.approaches.record_talk(dossier.seen.crop_id, dossier.seen.grower_id, form)
      form.reset()
    }
  >
    <div><label>"What was said" <textarea name="note" required></textarea></label></div>
    <div class="talk-fields">
      <label>
        "How"
        <select name="channel" value="call">
          <option value="call">"Call"</option>
          <option value="visit">"Visit"</option>
          <option value="email">"Email"</option>
        </select>
      </label>
      <Field label="When" name="day" type="date" value={dossier.today} required/>
      <Field label="Follow up on" name="follow_up" type="date"/>
      <button>"Add the note"</button>
    </div>
  </form>
}
