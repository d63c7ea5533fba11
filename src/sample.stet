// A sample book, which a manager can load to try the app, and clear away afterward.
import calls
import server/backend { Tx, User }
import server/private_rows { Private }
import ../share/weekly { Weekly }
import ./access
import ./book { Crop, Entry, Grower, Offer }
import ./calendar
import ./crops
import ./history
import ./rules
import ./sample_book { crops_on, grower_id, profile_of, SampleCrop, talks_of }
import ./sample_data { Farm }
import ./state { State }

export mutation load(user: User, edit db: State, edit tx: Tx) {
  access.check_may_plan(user)
  if not db.is_blank() {
    fail calls.invalid("The sample can only be loaded into an empty book.")
  }

  for farm in Farm.all {
    grower = Grower { profile: profile_of(farm), is_sample: true }
    db.growers.put(grower_id(farm), Private(user.id, grower))
  }

  seasons = crops_on(calendar.today(tx.now), tx.new_id())
  for crop in seasons {
    invariant has_only_sample_offers(db)

    add_crop(edit db, crop, user)
  }

  for said in talks_of(seasons) {
    invariant history.has_only_true_additions(old db, db, tx)

    entry = Entry {
      event: :talked(said.talk),
      at: said.talk.day.start_of_day() + 9h,
      grower_id: said.grower_id,
      revision: none,
    }

    history.add(user, edit db, edit tx, said.crop_id, entry)
  }
}

// This takes whatever has been added to the sample's crops too.
export mutation clear(user: User, edit db: State) {
  // Each real grower is left as they were, and so is each real crop, with its offers and history.
  claim every id: Text {
    rules.is_sample((old db).growers.row(id))
      or identical(db.growers.row(id), (old db).growers.row(id))
  }

  claim every key: (Text, Text) {
    (old db).crops.row(key.0)?.is_sample == true
      or (identical(db.crops.row(key.0), (old db).crops.row(key.0))
        and identical(db.offers.row(key), (old db).offers.row(key))
        and identical(db.history.row(key), (old db).history.row(key)))
  }

  access.check_may_plan(user)
  check_no_real_agreements(db, user)
  original = copy db.crops
  for id in db.crops.all().keys() {
    invariant every key: (Text, Text) {
      db.history.row(key) is none or (old db).history.row(key) is not none
    }

    invariant every crop_id: Text {
      db.crops.row(crop_id) is not none
        or original.row(crop_id) is none
        or db.offers.count_in(:under(crop_id)) == 0
    }

    invariant every key: (Text, Text) {
      identical(db.offers.row(key), (old db).offers.row(key))
        or (db.offers.row(key) is none and original.row(key.0)?.is_sample == true)
    }

    if original.get(id)?.is_sample != true { continue }
    db.crops.remove(id)
    _ = db.offers.remove_range(:under(id))
    _ = db.history.remove_range(:under(id))
  }

  remove_unused_growers(user, edit db)
}

// Only a book from an earlier release can have a real grower's offer of a sample crop.
fn check_no_real_agreements(db: State, user: User) {
  claim if succeeds {
    every key: (Text, Text) { not is_real_agreement_for_sample(db, key) }
  }

  var agreements = List<Text>()
  for row in db.offers.all() {
    invariant every key: (Text, Text) {
      agreements.size > 0 or _rest.rows_left().has(key) or not is_real_agreement_for_sample(db, key)
    }

    if row.value().stage is not :signed { continue }
    (crop_id, grower_id) = row.key()
    (crop, grower) = (access.crop(db, user, crop_id), access.grower(db, user, grower_id))
    if crop.is_sample and not grower.is_sample {
      agreements.push("{grower.profile.name} for {crops.title_of(db, crop.plan)}")
    }
  }

  if not agreements.is_empty() {
    fail calls.invalid(
      "Real growers are signed for sample crops: {agreements.join("; ")}. End those agreements first."
    )
  }
}

spec fn is_real_agreement_for_sample(db: State, key: (Text, Text)) -> Bool {
  db.offers.row(key)?.stage == :signed
    and db.crops.row(key.0)?.is_sample == true
    and not rules.is_sample(db.growers.row(key.1))
}

pub fn remove_unused_growers(user: User, edit db: State) {
  // It only removes, and only sample growers.
  claim every id: Text {
    identical(db.growers.row(id), (old db).growers.row(id))
      or (db.growers.row(id) is none and rules.is_sample((old db).growers.row(id)))
  }

  for id in db.growers.all().keys() {
    grower = access.grower(db, user, id)
    if grower.is_sample and db.offers.count_by(it => it.grower, id) == 0 {
      history.keep_lost_name(user, edit db, id, grower.profile.name)
      db.growers.remove(id)
    }
  }
}

// Earlier releases let a sample grower be edited, or offer a real crop. This runs at each start,
// and makes such a grower real for good.
pub fn make_used_growers_real(edit db: State) {
  for farm in Farm.all {
    invariant every id: Text {
      identical(db.growers.row(id), (old db).growers.row(id))
        or (rules.grower_in((old db).growers.row(id)) is some(was)
          and rules.grower_in(db.growers.row(id)) == Grower { ..was, is_sample: false })
    }

    id = grower_id(farm)
    stored = db.growers.get(id) else continue
    grower = stored.read(private_rows.read_as(stored.owner)) else panic("its owner can read it")
    offered = db.offers.all_with_key(it => it.grower, id).keys()
    is_used = grower.profile != profile_of(farm)
      or offered.any(key => db.crops.get(key.0)?.is_sample == false)
    if grower.is_sample and is_used {
      db.growers.put(id, Private(stored.owner, Grower { ..grower, is_sample: false }))
    }
  }
}

fn add_crop(edit db: State, crop: SampleCrop, user: User) {
  db.crops.insert(crop.id, Crop { plan: crop.plan, is_sample: true })
  for sample in crop.offers {
    invariant if has_only_sample_offers(old db) { has_only_sample_offers(db) }

    grower = access.grower(db, user, sample.grower_id)
    if not grower.is_sample { panic("the book had no growers of its own") }
    is_signed = sample.stage is :signed
    offer = Offer {
      terms: sample.terms,
      buyer_id: user.id,
      stage: sample.stage,
      follow_up: sample.follow_up,
      agreed: if is_signed { sample.terms.crates } else { Weekly {} },
      signed_on_revision: if is_signed { 0 } else { none },
    }

    db.offers.insert((crop.id, sample.grower_id), offer)
  }
}

spec fn has_only_sample_offers(db: State) -> Bool {
  every key: (Text, Text) {
    db.offers.row(key) is none
      or (db.crops.row(key.0)?.is_sample == true and rules.is_sample(db.growers.row(key.1)))
  }
}
