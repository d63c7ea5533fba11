// What has changed under a screen for signing or amending.
import ../../src/crops
import ./timeline { Timeline }

pub view SecondLook(crop_id: Text, reviewed: Int, on.done) {
  live changes = Server.crops.changes_since(crop_id, reviewed)

  <div class="second-look stack" role="alert">
    <h2>"The supply has changed since you opened this screen"</h2>
    <Timeline happenings={@changes else []}/>
    <div class="row">
      <button on.click={on.done()}>"I've had another look"</button>
      <span>"The figures below are up to date."</span>
    </div>
  </div>
}
