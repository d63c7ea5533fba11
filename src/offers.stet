// What each grower could supply of a crop.
import calls { Edit, Seen }
import server/backend { Now, Tx, User }
import ../share/cells
import ../share/cells { Cell }
import ../share/moves { Shift }
import ../share/prices
import ../share/prices { TypedPrice }
import ../share/weekly { Weekly }
import ../share/weeks
import ../share/weeks { Week }
import ./access
import ./book { Crop, Event, HarvestMove, Offer, Terms }
import ./calendar
import ./history
import ./state { State }

// `crates` has a cell for each remaining week of the season, and any others that are offered.
pub data TermsForm { crates: List<Cell> = [], price: TypedPrice? = none }

// An offer as someone saw it when they made a decision about it.
pub data OfferSeen { crop_id: Text, grower_id: Text, version: Text }

fn TermsForm.of(terms: Terms, crop: Crop, now: Moment) -> TermsForm {
  this_week = calendar.this_week(now)
  shown = weekly.span([terms.crates.since(this_week), crop.plan.need.since(this_week)])
  TermsForm { crates: cells.of(terms.crates, shown), price: prices.typed(terms.price) }
}

export query form(user: User, db: State, now: Now, crop_id: Text, grower_id: Text) -> TermsForm {
  offer = access.offer(db, user, crop_id, grower_id)
  TermsForm.of(offer.terms, access.crop(db, user, crop_id), now)
}

// The crates may all be blank, for a grower who hasn't been asked yet.
export mutation add(
  user: User,
  edit db: State,
  edit tx: Tx,
  crop_id: Text,
  grower_id: Text,
  typed: TermsForm,
) {
  (crop, grower) = (access.crop(db, user, crop_id), access.grower(db, user, grower_id))
  if crop.is_sample != grower.is_sample {
    message = if crop.is_sample {
      "{crop.plan.name} is a sample crop, so it only takes offers from sample growers."
    } else {
      "{grower.profile.name} is a sample grower, so can only offer sample crops."
    }

    fail calls.invalid(message, field: "grower_id")
  }

  if db.offers.has((crop_id, grower_id)) {
    message = "{grower.profile.name} already has an offer for {crop.plan.name}."
    fail calls.invalid(message, field: "grower_id")
  }

  crates = calendar.retyped(Weekly {}, typed.crates, tx.now)
  offer = Offer { terms: Terms { crates, price: typed.price?.euros }, buyer_id: user.id }
  history.save(user, edit db, edit tx, crop_id, grower_id, offer, :offered(crates.total()))
}

// A signed offer's crates can be changed too, which leaves its agreement as it is.
export mutation update(
  user: User,
  edit db: State,
  edit tx: Tx,
  crop_id: Text,
  grower_id: Text,
  change: Edit<TermsForm>,
) -> TermsForm {
  claim every key: (Text, Text) {
    identical(db.offers.row(key)?.agreed, (old db).offers.row(key)?.agreed)
  }

  (crop, offer) = (access.crop(db, user, crop_id), access.offer(db, user, crop_id, grower_id))
  if offer.stage is not :signed { check_is_open(offer) }
  typed = change.over(TermsForm.of(offer.terms, crop, tx.now))
  crates = calendar.retyped(offer.terms.crates, typed.crates, tx.now)
  terms = Terms { crates, price: typed.price?.euros }
  this_week = calendar.this_week(tx.now)
  if offer.stage is :signed { check_keeps_agreement(offer, terms, typed, this_week) }
  if terms != offer.terms {
    (was, now) = (offer.terms.crates.since(this_week).total(), crates.since(this_week).total())
    event: Event = if crates == offer.terms.crates { :repriced } else { :offer_changed(was, now) }
    history.save(user, edit db, edit tx, crop_id, grower_id, Offer { ..offer, terms }, event)
  }

  TermsForm.of(terms, crop, tx.now)
}

fn check_keeps_agreement(offer: Offer, terms: Terms, typed: TermsForm, this_week: Week) {
  if terms.price != offer.terms.price {
    fail calls.invalid("This offer is signed, so its price can't change.", field: "price")
  }

  if offer.agreed.first_above(terms.crates, this_week) is some(week) {
    message = "This offer is signed for {offer.agreed.at(week)} in {weeks.label(week)}, so it can't go below that. A manager can amend the agreement."
    fail calls.invalid(message, field: cells.field_of(typed.crates, week))
  }
}

// Moves the crates in all the remaining weeks. A week that has ended since the offer was seen stays
// as it was, and so does any agreement.
export mutation move_harvest(
  user: User,
  edit db: State,
  edit tx: Tx,
  seen: Seen<OfferSeen>,
  shift: Shift,
) {
  // Only the offer as it was seen is moved, and it's moved as far as was asked.
  spec key = (seen.value.crop_id, seen.value.grower_id)
  spec start = calendar.this_week(old tx.now)
  claim if succeeds {
    (old db).offers.row(key) is some(before)
      and db.offers.row(key) is some(after)
      and before.version == seen.value.version
      and every week: Week {
        week < start
          or after.terms.crates.at_any(week + shift.offset()) == before.terms.crates.at(week)
          or before.terms.crates.at(week) == 0
      }
  }

  OfferSeen { crop_id, grower_id, .. } = seen.value
  offer = as_seen(db, user, seen)
  if offer.stage is not :signed { check_is_open(offer) }
  this_week = calendar.this_week(tx.now)
  if shift.refusal(offer.terms.crates, offer.agreed, this_week) is some(why) {
    fail calls.invalid(why)
  }

  moved = shift.applied_to(offer.terms.crates, this_week)
  terms = Terms { ..offer.terms, crates: offer.terms.crates.replaced_from(this_week, moved) }
  (taken, landed) = (offer.terms.crates.since(this_week), terms.crates.since(this_week))

  // None of the crates fell into a week that's over.
  prove every week: Week { landed.at(week) == moved.at(week) }
  proof weekly.same_crates_same_total(landed, moved)

  (some(was), some(now)) =
    (taken.first_and_last(), landed.first_and_last()) else panic("a move of no crates is refused")
  event = Event.harvest_moved(HarvestMove { crates: taken.total(), shift, was, now })
  history.save(user, edit db, edit tx, crop_id, grower_id, Offer { ..offer, terms }, event)
}

// For an offer that was entered by mistake. What was said about it stays in the history.
export mutation remove(user: User, edit db: State, edit tx: Tx, seen: Seen<OfferSeen>) {
  OfferSeen { crop_id, grower_id, .. } = seen.value
  if not as_seen(db, user, seen).is_removable() {
    fail calls.invalid("This offer has been taken up, so it stays in the book.")
  }

  db.offers.remove((crop_id, grower_id))
  history.record_change(user, edit db, edit tx, crop_id, grower_id, :removed)
}

// Returns the offer, unless its terms or its stage have changed since it was seen.
pub fn as_seen(db: State, user: User, seen: Seen<OfferSeen>) -> Offer {
  OfferSeen { crop_id, grower_id, .. } = seen.value
  offer = access.offer(db, user, crop_id, grower_id)
  seen.check_unchanged(OfferSeen { crop_id, grower_id, version: offer.version })
  offer
}

pub fn check_is_open(offer: Offer) {
  match offer.stage {
    :signed => fail calls.invalid("This offer is signed. A manager has to end the agreement first.")
    :refused => fail calls.invalid("This grower has refused. Reopen the approach first.")
    else => {}
  }
}
