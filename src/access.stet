// Who may see and do what. Queries and mutations get their rows from these functions, and don't
// test the user themselves. Each takes a User, so nothing in the book reaches a visitor.
import calls
import server/backend { User }
import server/private_rows { Private }
import ./book { Crop, Grower, Offer }
import ./roles
import ./state { State }

// Everyone with an account works for the department, and may read its private rows.
pub fn open<T: Copy + Owned>(_user: User, stored: Private<T>) -> T {
  stored.read(private_rows.read_as(stored.owner)) else panic("its owner can read it")
}

// Every grower, by id.
pub fn growers(db: State, user: User) -> Map<Text, Grower> {
  var found = Map<Text, Grower>()
  for row in db.growers.all() { found[row.key()] = open(user, row.value()) }
  found
}

pub fn grower(db: State, user: User, id: Str) -> Grower {
  open(user, db.growers.get(id) else fail calls.not_found("That grower is no longer in the book."))
}

// The id of the person who added a grower.
pub fn adder_of(db: State, _user: User, id: Str) -> Text { db.growers.get(id)?.owner else "" }

// The ids of the crops that a grower has made an offer for.
pub fn crops_offered_by(db: State, _user: User, id: Str) -> List<Text> {
  db.offers.all_with_key(it => it.grower, id).keys().map(key => key.0)
}

// The history can name a grower who has since been removed.
pub fn grower_name(db: State, user: User, id: Str) -> Text {
  stored = db.growers.get(id) else return "a grower who is no longer in the book"
  open(user, stored).profile.name
}

pub fn offer(db: State, _user: User, crop_id: Str, grower_id: Str) -> Offer {
  db.offers.get((crop_id, grower_id))
    else fail calls.not_found("That offer is no longer in the book.")
}

// A crop's offers, by the grower's id.
pub fn offers_for_crop(db: State, _user: User, crop_id: Str) -> Map<Text, Offer> {
  claim every grower_id: Text {
    identical(result.get(grower_id), db.offers.row((crop_id, grower_id)))
  }

  var found = Map<Text, Offer>()
  for row in db.offers.all().under(crop_id) {
    invariant every id, offer in found { identical(db.offers.row((crop_id, id)), some(offer)) }
    invariant every id: Text {
      db.offers.row((crop_id, id)) is none or found.has(id) or _rest.rows_left().has((crop_id, id))
    }

    found[row.key().1] = row.value()
  }

  found
}

// Every crop, by id.
pub fn crops(db: State, _user: User) -> Map<Text, Crop> { db.crops.all().to_map() }

pub fn crop(db: State, _user: User, id: Str) -> Crop {
  db.crops.get(id) else fail calls.not_found("That crop is no longer in the book.")
}

pub fn check_may_plan(user: User) {
  if not roles.is_manager(user.role) {
    fail calls.forbidden("Only a manager can set the crates wanted.")
  }
}

pub fn crop_to_plan(db: State, user: User, id: Str) -> Crop {
  check_may_plan(user)
  crop(db, user, id)
}

pub fn check_may_sign(user: User) {
  if not roles.is_manager(user.role) {
    fail calls.forbidden("Only a manager can sign, amend or end an agreement.")
  }
}
