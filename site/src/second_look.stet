// The second look, which holds up a signing, an amendment or a moved harvest after a change.
import ../../src/crops
import ../../src/history { Happening }
import ./timeline { Timeline }

// `latest` is the revision of the last change that counts. A screen loses its vars at a reload, or
// if its query is refused for a while. So it keeps what `on.seen` gives in its address, and passes
// that back as `seen`.
pub helper second_look(latest: Int, seen: Int?, on.seen: Int) {
  // The figures follow other people's changes, but this doesn't, since the person may have made up
  // their mind on the old ones. It only advances when they say that they've looked again. A link
  // can't vouch for a revision that's still to come.
  pub var reviewed = min(seen else latest, latest)
  pub live is_due = @reviewed != latest

  task keep_in_address {
    restart on @reviewed

    on.seen(@reviewed)
  }

  pub fn finish() { @reviewed = latest }
}

// Draw one of these two notices while a look is due. This has every change to the crop's supply.
pub view SupplyNotice(look: second_look, crop_id: Text) {
  live changes = Server.crops.changes_since(crop_id, look.reviewed)

  <Notice
    look={look}
    heading="The supply has changed since you opened this screen"
    changes={@changes else []}
  />
}

// `history` is that of one offer.
pub view OfferNotice(look: second_look, history: List<Happening>) {
  <Notice
    look={look}
    heading="This offer has changed since you opened this screen"
    changes={history.filter(it => it.revision is some(made) and made > look.reviewed)}
  />
}

view Notice(look: second_look, heading: Str, changes: List<Happening>) {
  <div class="second-look stack" role="alert">
    <h2>{heading}</h2>
    <Timeline happenings={changes}/>
    <div class="row">
      <button on.click={look.finish()}>"I've had another look"</button>
      <span>"The figures below are up to date."</span>
    </div>
  </div>
}

// This ends the form, which can't be sent while a look is due, or unless it `is_ready`. `obstacle`
// says why it isn't, if the form doesn't say so itself. `children` is the button that leaves.
pub view DecisionFooter(
  look: second_look,
  accept: Str,
  is_ready: Bool,
  obstacle: Text? = none,
  children: view(),
) {
  <footer>
    if look.is_due {
      <span class="warning">"First have another look at what has changed, above."</span>
    } else if obstacle is some(why) {
      <span class="warning">{why}</span>
    }
    <button class="primary" disabled={look.is_due or not is_ready}>{accept}</button>
    children()
  </footer>
}
