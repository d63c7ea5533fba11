// The approach to a grower, from the first call to "ready to sign" or a refusal.
import calls { Seen }
import time
import server/backend { Tx, User }
import ../share/stages { Stage }
import ./access
import ./book { Note, Offer, Talk }
import ./calendar
import ./history
import ./offers
import ./offers { OfferSeen }
import ./state { State }

// A talk settles a follow-up that's due. One that's still to come stays, unless `follow_up` takes
// its place. The first talk shows that the grower has been contacted.
export mutation record_talk(
  user: User,
  edit db: State,
  edit tx: Tx,
  crop_id: Text,
  grower_id: Text,
  talk: Talk,
  follow_up: time.Date?,
) {
  var offer = access.offer(db, user, crop_id, grower_id)
  today = calendar.today(tx.now)
  if talk.day > today {
    fail calls.invalid("That day hasn't come yet.", field: "day")
  }

  if follow_up is some(day) and day < today {
    fail calls.invalid("That day has already passed.", field: "follow_up")
  }

  is_still_to_come = offer.follow_up is some(day) and day > today
  if follow_up is not none or not is_still_to_come { offer.follow_up = follow_up }
  if offer.stage is :to_approach {
    offer = Offer { ..offer, stage: :contacted, version: tx.new_id() }
  }

  db.offers.put((crop_id, grower_id), offer)
  history.record(user, edit db, edit tx, crop_id, grower_id, :talked(talk))
}

// For a change from one open stage to another.
export mutation set_stage(
  user: User,
  edit db: State,
  edit tx: Tx,
  seen: Seen<OfferSeen>,
  stage: Stage,
) {
  OfferSeen { crop_id, grower_id, .. } = seen.value
  offer = offers.as_seen(db, user, seen)
  offers.check_is_open(offer)
  if not stage.is_open {
    fail calls.invalid("A signing or a refusal has to be recorded as one.")
  }

  if stage == offer.stage { return }
  db.offers.put((crop_id, grower_id), Offer { ..offer, stage, version: tx.new_id() })
  history.record(user, edit db, edit tx, crop_id, grower_id, :moved(stage))
}

export mutation refuse(
  user: User,
  edit db: State,
  edit tx: Tx,
  seen: Seen<OfferSeen>,
  reason: Note,
) {
  OfferSeen { crop_id, grower_id, .. } = seen.value
  offer = offers.as_seen(db, user, seen)
  offers.check_is_open(offer)
  refused = Offer { ..offer, stage: :refused, follow_up: none }
  history.save(user, edit db, edit tx, crop_id, grower_id, refused, :refused(reason))
}

// For a grower who has changed their mind.
export mutation reopen(user: User, edit db: State, edit tx: Tx, seen: Seen<OfferSeen>) {
  OfferSeen { crop_id, grower_id, .. } = seen.value
  offer = offers.as_seen(db, user, seen)
  if offer.stage is not :refused { fail calls.invalid("This grower hasn't refused.") }
  history.save(
    user,
    edit db,
    edit tx,
    crop_id,
    grower_id,
    Offer { ..offer, stage: :contacted },
    :reopened,
  )
}

// Makes the caller the buyer who looks after this approach.
export mutation take_over(user: User, edit db: State, edit tx: Tx, crop_id: Text, grower_id: Text) {
  offer = access.offer(db, user, crop_id, grower_id)
  if offer.buyer_id == user.id { return }
  db.offers.put((crop_id, grower_id), Offer { ..offer, buyer_id: user.id })
  history.record(user, edit db, edit tx, crop_id, grower_id, :taken_over)
}
