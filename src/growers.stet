// The list of growers.
import calls { Edit, Seen }
import fields
import unicode
import server/backend { Now, Tx, User }
import server/private_rows { Private }
import ../share/stages { Stage }
import ../share/weekly { Weekly }
import ./access
import ./account
import ./book { Grower, Profile }
import ./crops
import ./crops { CropName }
import ./history
import ./names { grower_key_of }
import ./state { State }

pub data ListedGrower {
  key id: Text,
  name: Text,
  town: Text,
  distance: Int?,
  contact: Text,
  phone: Text,
  crops: Text,
  is_sample: Bool,
}

pub ListedGrower is fields.Fields

export query list(user: User, db: State) -> List<ListedGrower> {
  access.growers(db, user).map((id, grower) => ListedGrower {
    id,
    name: grower.profile.name,
    town: grower.profile.town,
    distance: grower.profile.distance,
    contact: grower.profile.contact,
    phone: grower.profile.phone,
    crops: crop_names(db, user, id, grower.is_sample),
    is_sample: grower.is_sample,
  })
}

// A sample grower's whole row is marked, so this only marks a real grower's sample crops.
fn crop_names(db: State, user: User, id: Str, is_sample: Bool) -> Text {
  names = access.crops_offered_by(db, user, id).map(crop_id => {
    crop = access.crop(db, user, crop_id)
    if crop.is_sample and not is_sample {
      "{crop.plan.name} (Sample)"
    } else {
      Text(crop.plan.name)
    }
  })

  Set.of(names.sorted()).keys().join(", ")
}

// `listed` is as in `Source.listed`, and `credit` is the shortage that their unsigned crates would
// remove.
pub data GrowerOffer {
  key crop_id: Text,
  crop: Text,
  is_sample: Bool,
  stage: Stage,
  listed: Weekly,
  credit: Int,
}

// `other_crops` are those that they could still make an offer for.
pub data GrowerPage {
  id: Text,
  profile: Profile,
  is_sample: Bool,
  added_by: Text,
  offers: List<GrowerOffer>,
  other_crops: List<CropName>,
}

export query get(user: User, db: State, now: Now, id: Text) -> GrowerPage {
  Grower { profile, is_sample } = access.grower(db, user, id)
  var offers = List<GrowerOffer>()
  for crop_id in access.crops_offered_by(db, user, id) {
    supply = crops.supply_of(db, user, now, crop_id)
    source = supply.source(id) else panic("the index lists this offer")
    offers.push(GrowerOffer {
      crop_id,
      crop: supply.name,
      is_sample: supply.is_sample,
      stage: source.stage,
      listed: source.listed(supply.this_week),
      credit: supply.outlook().credit(source.spare()),
    })
  }

  offers.sort_by(offer => (offer.listed.is_empty(), unicode.name_key(offer.crop)))
  other_crops = crops.by_name(db, user).filter(crop => {
    crop.is_sample == is_sample
      and not crop.is_over(now)
      and not offers.any(offer => offer.crop_id == crop.id)
  })

  added_by = account.name_of(db, access.adder_of(db, user, id))
  GrowerPage { id, profile, is_sample, added_by, offers, other_crops }
}

// Returns the new grower's id.
export mutation add(user: User, edit db: State, edit tx: Tx, profile: Profile) -> Text {
  id = tx.new_id()
  check_is_not_listed(db, user, profile)
  db.growers.insert(id, Private(user.id, Grower { profile }))
  id
}

// A new name is a change to the supply of each crop that they've offered, so that a manager never
// signs with a grower under a name that they haven't seen.
export mutation update(
  user: User,
  edit db: State,
  edit tx: Tx,
  id: Text,
  change: Edit<Profile>,
) -> Profile {
  grower = access.grower(db, user, id)
  if grower.is_sample {
    fail calls.invalid("A sample grower's details can't be edited. Add a real grower instead.")
  }

  profile = change.over(grower.profile)
  if identity_of(profile) != identity_of(grower.profile) { check_is_not_listed(db, user, profile) }
  db.growers.put(id, Private(access.adder_of(db, user, id), Grower { ..grower, profile }))
  if profile.name != grower.profile.name {
    history.record_grower_renamed(user, edit db, edit tx, id, grower.profile.name)
  }

  profile
}

export mutation remove(user: User, edit db: State, id: Text, seen: Seen<Profile>) {
  seen.check_unchanged(access.grower(db, user, id).profile)
  if db.offers.count_by(it => it.grower, id) > 0 {
    fail calls.invalid("This grower has made offers, so stays in the book.")
  }

  history.keep_lost_name(user, edit db, id, seen.value.name)
  db.growers.remove(id)
}

// A grower who was listed twice would be counted twice, and approached by two buyers.
fn check_is_not_listed(db: State, user: User, profile: Profile) {
  identity = identity_of(profile)
  for _, other in access.growers(db, user) {
    if identity_of(other.profile) == identity {
      fail calls.invalid("{other.profile.name} is already in the book.", field: "name")
    }
  }
}

fn identity_of(profile: Profile) -> (Text, Text) {
  (grower_key_of(profile.name), grower_key_of(profile.town))
}
