// Each crop's history, which says who did what.
import server/backend { Tx, User }
import server/private_rows { Private }
import ./access
import ./account
import ./book { Entry, Event, Offer }
import ./state { State }

// An entry as the page shows it. `grower` is blank if it's about the crop as a whole.
pub data Happening {
  key id: Text,
  event: Event,
  at: Moment,
  author: Text,
  grower: Text,
  revision: Int?,
}

pub fn newest_first(
  db: State,
  user: User,
  crop_id: Str,
  is_wanted: fn(Entry) -> Bool,
) -> List<Happening> {
  var found = List<Happening>()
  for row in db.history.all().under(crop_id).reversed() {
    entry = access.open(user, row.value())
    if not is_wanted(entry) { continue }
    found.push(Happening {
      id: row.key().1,
      event: entry.event,
      at: entry.at,
      author: account.name_of(db, row.value().owner),
      grower: if entry.grower_id is some(id) { access.grower_name(db, user, id) } else { "" },
      revision: entry.revision,
    })
  }

  found
}

// Saves an offer whose supply has changed, and records what happened to it.
pub fn save(edit db: State, edit tx: Tx, crop_id: Str, grower_id: Str, offer: Offer, event: Event) {
  db.offers.put((crop_id, grower_id), Offer { ..offer, version: tx.new_id() })
  record_change(edit db, edit tx, crop_id, Text(grower_id), event)
}

// Records a change to a crop's supply or its plan, which stops any signing that hasn't seen it.
pub fn record_change(edit db: State, edit tx: Tx, crop_id: Str, grower_id: Text?, event: Event) {
  var crop = db.crops.get(crop_id) else panic("the caller has just found this crop")
  crop.revision += 1
  db.crops.put(crop_id, crop)
  entry = Entry { event, at: tx.now, grower_id, revision: crop.revision }
  db.history.insert((crop_id, tx.new_id()), Private(tx.user_id, entry))
}

// Records something that leaves the crop's supply alone.
pub fn record(edit db: State, edit tx: Tx, crop_id: Str, grower_id: Text, event: Event) {
  entry = Entry { event, at: tx.now, grower_id, revision: none }
  db.history.insert((crop_id, tx.new_id()), Private(tx.user_id, entry))
}
