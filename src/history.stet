// Each crop's history, which says who did what.
import server/backend { Tx }
import server/private_rows { Private }
import ./book { Entry, Event, Offer }
import ./state { department, State }

// Saves an offer that has new terms or a new stage, and records what happened to it.
pub fn save(edit db: State, edit tx: Tx, crop_id: Str, grower_id: Str, offer: Offer, event: Event) {
  db.offers.put((crop_id, grower_id), Offer { ..offer, version: tx.new_id() })
  record_change(edit db, edit tx, crop_id, Text(grower_id), event)
}

// Records a change to a crop's supply or its plan, which stops any signing that hasn't seen it.
pub fn record_change(edit db: State, edit tx: Tx, crop_id: Str, grower_id: Text?, event: Event) {
  var crop = db.crops.get(crop_id) else panic("the caller has just found this crop")
  crop.revision += 1
  db.crops.put(crop_id, crop)
  entry = Entry { event, at: tx.now, author_id: tx.user_id, grower_id, revision: crop.revision }
  db.history.insert((crop_id, tx.new_id()), Private(department, entry))
}
