// The list of growers.
import calls
import fields
import unicode
import server/backend { Tx, User }
import server/private_rows { Private }
import ./access
import ./book { Grower, Profile }
import ./state { State }

pub data ListedGrower {
  key id: Text,
  name: Text,
  town: Text,
  distance: Int?,
  contact: Text,
  phone: Text,
}

pub ListedGrower is fields.Fields

export query list(user: User, db: State) -> List<ListedGrower> {
  access.growers(db, user).map((id, grower) => ListedGrower {
    id,
    name: grower.profile.name,
    town: grower.profile.town,
    distance: grower.profile.distance,
    contact: grower.profile.contact,
    phone: grower.profile.phone,
  })
}

// Returns the new grower's id.
export mutation add(user: User, edit db: State, edit tx: Tx, profile: Profile) -> Text {
  id = tx.new_id()
  check_is_not_listed(db, user, id, profile)
  db.growers.insert(id, Private(user.id, Grower { profile }))
  id
}

// A grower who was listed twice would be counted twice, and approached by two buyers.
fn check_is_not_listed(db: State, user: User, id: Str, profile: Profile) {
  (name, town) = (unicode.name_key(profile.name), unicode.name_key(profile.town))
  for other_id, grower in access.growers(db, user) {
    other = grower.profile
    is_same = unicode.name_key(other.name) == name and unicode.name_key(other.town) == town
    if is_same and other_id != id {
      fail calls.invalid("{other.name} is already in the book.", field: "name")
    }
  }
}
