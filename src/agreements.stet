// Signing an agreement, amending one and ending one. Only a manager does any of those.
import calls { Seen }
import server/backend { Now, Tx, User }
import ../share/cells
import ../share/cells { Cell }
import ../share/supply { Supply }
import ../share/weekly { Weekly }
import ../share/weeks
import ../share/weeks { Week }
import ./access
import ./book { Amendment, Event, Note, Offer, Terms }
import ./calendar
import ./crops
import ./history
import ./offers
import ./offers { OfferSeen }
import ./state { State }

// What a manager looks at before they sign or amend.
export query review(user: User, db: State, now: Now, crop_id: Text, grower_id: Text) -> Supply {
  access.check_may_sign(user)
  _ = access.offer(db, user, crop_id, grower_id)
  crops.supply_of(db, user, now, crop_id)
}

// `revision` is the crop's, as it was when the manager opened the screen or last looked again.
// `crates` are those to sign, which may be any part of the offer.
export mutation sign(
  user: User,
  edit db: State,
  edit tx: Tx,
  crop_id: Text,
  grower_id: Text,
  revision: Seen<Int>,
  crates: List<Cell>,
) {
  access.check_may_sign(user)
  (crop, offer) = (access.crop(db, user, crop_id), access.offer(db, user, crop_id, grower_id))
  revision.check_unchanged(
    crop.revision,
    message: "This crop's supply has changed since you opened this screen. Nothing was signed, so have another look.",
  )
  offers.check_is_open(offer)

  this_week = calendar.this_week(tx.now)
  offered = offer.terms.crates.since(this_week)
  if offered.is_empty() {
    fail calls.invalid(
      "This offer has no crates in the remaining weeks, so there's nothing to sign."
    )
  }

  agreed = agreed_as_typed(offer, crates, tx.now)
  taken = agreed.since(this_week)
  if taken.total() == 0 { fail calls.invalid("At least one crate must be signed.") }

  filled = crops.supply_of(db, user, tx.now, crop_id).outlook().credit(taken)
  signed = Offer {
    ..offer,
    stage: :signed,
    agreed,
    signed_on_revision: revision.value,
    follow_up: none,
  }

  event = Event.signed_out_of(taken.total(), offered.total(), filled)
  history.save(user, edit db, edit tx, crop_id, grower_id, signed, event)
}

// Replaces an agreement's remaining weeks with `crates`, and returns whether that changed any.
// `can_still_supply` is about the crates that are cut, so it only has to be given if there are
// some.
export mutation amend(
  user: User,
  edit db: State,
  edit tx: Tx,
  crop_id: Text,
  grower_id: Text,
  revision: Seen<Int>,
  crates: List<Cell>,
  reason: Note,
  can_still_supply: Bool?,
) -> Bool {
  access.check_may_sign(user)
  (crop, offer) = (access.crop(db, user, crop_id), access.offer(db, user, crop_id, grower_id))
  revision.check_unchanged(
    crop.revision,
    message: "This crop's supply has changed since you opened this screen. Nothing was amended, so have another look.",
  )
  if offer.stage is not :signed { fail calls.invalid("There's no agreement to amend.") }

  this_week = calendar.this_week(tx.now)
  agreed = agreed_as_typed(offer, crates, tx.now)
  if agreed.matches(offer.agreed, _ => true) { return false }
  (was, now) = (offer.agreed.since(this_week), agreed.since(this_week))
  if now.total() == 0 {
    fail calls.invalid("To cut everything, end the agreement instead.")
  }

  is_cut = was.first_above(now, this_week) is not none
  if is_cut and can_still_supply is none {
    fail calls.invalid(
      "Say whether they can still supply the crates that are cut.",
      field: "can_still_supply",
    )
  }

  offered = if can_still_supply == false {
    offer.terms.crates.following_cuts(was, now)
  } else {
    copy offer.terms.crates
  }

  amended = Offer {
    ..offer,
    terms: Terms { ..offer.terms, crates: offered },
    agreed,
    signed_on_revision: revision.value,
  }

  is_offer_dropped = not offered.matches(offer.terms.crates, _ => true)
  event = Event.amended(Amendment { was, now, reason, is_offer_dropped })
  history.save(user, edit db, edit tx, crop_id, grower_id, amended, event)
  true
}

// A figure that's above the offer is refused, and never trimmed.
fn agreed_as_typed(offer: Offer, typed: [Cell], now: Moment) -> Weekly {
  claim if succeeds {
    every week: Week {
      result.at(week)
        == if week < calendar.this_week(now) {
          offer.agreed.at(week)
        } else {
          cells.to_weekly(typed).at(week)
        }
    }
  }

  agreed = calendar.retyped(offer.agreed, typed, now)
  if agreed.first_above(offer.terms.crates, calendar.this_week(now)) is some(week) {
    message = "That's more than the {offer.terms.crates.at(week)} offered in {weeks.label(week)}."
    fail calls.invalid(message, field: cells.field_of(typed, week))
  }

  agreed
}

// The remaining weeks stop counting as supply, and the whole offer can be signed again.
export mutation end(user: User, edit db: State, edit tx: Tx, seen: Seen<OfferSeen>, reason: Note) {
  access.check_may_sign(user)
  OfferSeen { crop_id, grower_id, .. } = seen.value
  offer = offers.as_seen(db, user, seen)
  if offer.stage is not :signed { fail calls.invalid("There's no agreement to end.") }

  this_week = calendar.this_week(tx.now)
  ended = Offer {
    ..offer,
    stage: :negotiating,
    agreed: offer.agreed.replaced_from(this_week, Weekly {}),
    signed_on_revision: none,
  }

  lost = offer.agreed.since(this_week).total()
  history.save(user, edit db, edit tx, crop_id, grower_id, ended, :ended(lost, reason))
}
