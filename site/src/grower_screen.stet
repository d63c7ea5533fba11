// One grower, with what they've offered of each crop.
import calls
import icons { Icon }
import router
import widgets/dialog
import widgets/menus
import ../../src/book { Profile }
import ../../src/growers { GrowerOffer, GrowerPage }
import ./layout { Shell }
import ./parts { SampleMark, StageBadge }
import ./words

view GrowerScreen(id: Text) at "/growers/{id}" in Shell {
  live grower = await Server.growers.get(id)

  <title>{@grower.profile.name}</title>
  <header>
    <hgroup>
      <h1>{@grower.profile.name}<SampleMark is_sample={@grower.is_sample}/></h1>
      <p>"Added by {@grower.added_by}"</p>
    </hgroup>
    if @grower.offers.is_empty() { <RemoveButton grower={@grower}/> }
    if not @grower.is_sample { <a class="button" href="/growers/{id}/edit">"Edit"</a> }
    if not @grower.other_crops.is_empty() {
      <menus.Menu class="primary">
        view label() { "Add an offer" }
        for crop in @grower.other_crops {
          <menus.MenuLink href="/crops/{crop.id}/new-offer?grower={id}">
            "{words.marked(crop.name, crop.is_sample)}, {words.season(crop.need)}"
          </menus.MenuLink>
        }
      </menus.Menu>
    }
  </header>
  <div class="columns">
    <div class="wide stack">
      <h2>"Offers"</h2>
      if @grower.offers.is_empty() {
        <p class="empty">"Nothing has been recorded about what they could supply."</p>
      }
      <ul class="list ranking">
        for offer in @grower.offers { <OfferRow grower_id={id} offer={offer}/> }
      </ul>
    </div>
    <div class="stack"><ContactCard profile={@grower.profile}/></div>
  </div>
}

view OfferRow(grower_id: Text, offer: GrowerOffer) {
  <li>
    <div class="summary">
      <a href="/crops/{offer.crop_id}/offers/{grower_id}">{offer.crop}</a>
      <SampleMark is_sample={offer.is_sample}/>
      " "
      <StageBadge stage={offer.stage}/>
      <small>{words.delivery(offer.listed)}</small>
    </div>
    if offer.stage.is_open or (offer.stage is :signed and offer.credit > 0) {
      <p class="credit">
        <b>{offer.credit.with_commas()}</b>
        <small>
          if offer.stage is :signed { "more if amended" } else { "would fill" }
        </small>
      </p>
    }
  </li>
}

pub view ContactCard(profile: Profile) {
  live place = words.place(profile.town, profile.distance)

  <div class="card stack contact">
    <h2>
      if profile.contact.is_blank() { "Contact" } else { {profile.contact} }
    </h2>
    if not @place.is_empty() { <p><Icon name={icons.map_pin}/>{@place}</p> }
    if not profile.phone.is_blank() {
      <p>
        <Icon name={icons.phone}/><a href={phone_link(profile.phone)}>{profile.phone}</a>
      </p>
    }
    if not profile.email.is_blank() {
      <p><Icon name={icons.mail}/><a href="mailto:{profile.email}">{profile.email}</a></p>
    }
    if profile.phone.is_blank() and profile.email.is_blank() {
      <p class="muted">"No phone or email yet."</p>
    }
    if not profile.remarks.is_blank() { <p class="written">{profile.remarks}</p> }
  </div>
}

// A plus sign in a hole would be escaped.
fn phone_link(phone: Str) -> Href {
  number = phone.replace(" ", "")
  if number.strip_prefix("+") is some(rest) { "tel:+{rest}" } else { "tel:{number}" }
}

view RemoveButton(grower: GrowerPage) {
  live decision = calls.deciding_on(grower.profile)

  <button
    class="ghost"
    on.click={
      question = "Remove {grower.profile.name}?"
      if await dialog.confirm(question, accept: "Remove", is_destructive: true) {
        await Server.growers.remove(grower.id, @decision.seen)
        router.push("/growers")
      }
    }
  >
    "Remove this grower"
  </button>
}
