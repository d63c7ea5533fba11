// What has changed under a screen for signing, amending or moving.
import ../../src/crops
import ../../src/history { Happening }
import ./timeline { Timeline }

pub view SecondLook(crop_id: Text, reviewed: Int, on.done) {
  live changes = Server.crops.changes_since(crop_id, reviewed)

  <ChangeNotice
    heading="The supply has changed since you opened this screen"
    happenings={@changes else []}
    on.done={on.done()}
  />
}

pub view ChangeNotice(heading: Str, happenings: List<Happening>, on.done) {
  <div class="second-look stack" role="alert">
    <h2>{heading}</h2>
    <Timeline happenings={happenings}/>
    <div class="row">
      <button on.click={on.done()}>"I've had another look"</button>
      <span>"The figures below are up to date."</span>
    </div>
  </div>
}
