// Each crop's history, which says who did what.
import calls
import server/backend { Tx, User }
import server/private_rows { Private }
import ./access
import ./account
import ./book { Byline, Entry, Event, Offer, Prices }
import ./names
import ./roles
import ./rules
import ./state { State }

// An entry as the page shows it. `grower` is blank if it's about the crop as a whole, and
// `is_by_manager` is none if the author's role wasn't saved.
pub data Happening {
  key id: Text,
  event: Event,
  at: Moment,
  author: Text,
  is_by_manager: Bool?,
  grower: Text,
  revision: Int?,
  prices: Prices?,
}

pub fn newest_first(
  db: State,
  user: User,
  crop_id: Str,
  is_wanted: fn(Entry) -> Bool,
) -> List<Happening> {
  var found = List<Happening>()
  for row in db.history.all().under(crop_id).reversed() {
    entry = access.open(user, row.value())
    if is_wanted(entry) {
      found.push(happening(db, user, row.key().1, row.value().owner, entry))
    }
  }

  found
}

fn happening(db: State, user: User, id: Str, author_id: Str, entry: Entry) -> Happening {
  // Whatever anyone is called now, an entry is shown as it was written.
  claim result.event == entry.event and result.at == entry.at and result.prices == entry.prices
  claim if entry.byline is some(byline) {
    result.author == byline.author
      and result.is_by_manager == byline.is_manager
      and result.grower == byline.grower
  }

  Happening {
    id,
    event: entry.event,
    at: entry.at,
    author: entry.byline?.author else older_author(db, user, author_id),
    is_by_manager: entry.byline?.is_manager,
    grower: entry.byline?.grower else older_grower(db, user, entry.grower_id),
    revision: entry.revision,
    prices: entry.prices,
  }
}

fn older_author(db: State, user: User, id: Str) -> Text {
  access.open(user, db.lost_names.get(id) else return account.name_of(db, id))
}

fn older_grower(db: State, user: User, grower_id: Text?) -> Text {
  id = grower_id else return ""
  access.open(user, db.lost_names.get(id) else return access.grower_name(db, user, id))
}

// Call this when a person or a grower loses their name, since entries that have no byline show it.
pub fn keep_lost_name(user: User, edit db: State, id: Str, name: Str) {
  if db.lost_names.has(id) { return }
  var is_shown = false
  for row in db.history.all() {
    entry = access.open(user, row.value())
    if entry.byline is none and (row.value().owner == id or entry.grower_id == id) {
      is_shown = true
    }
  }

  if is_shown { db.lost_names.insert(id, Private(user.id, Text(name))) }
}

// Saves an offer whose supply has changed, and records what happened to it and to its price.
pub fn save(
  user: User,
  edit db: State,
  edit tx: Tx,
  crop_id: Str,
  grower_id: Str,
  offer: Offer,
  event: Event,
) {
  prices = Prices { was: db.offers.get((crop_id, grower_id))?.terms.price, now: offer.terms.price }
  db.offers.put((crop_id, grower_id), Offer { ..offer, version: tx.new_id() })
  record_change(user, edit db, edit tx, crop_id, Text(grower_id), event, prices: prices)
}

// Records a change to a crop's supply or its plan, which stops any signing that hasn't seen it.
pub fn record_change(
  user: User,
  edit db: State,
  edit tx: Tx,
  crop_id: Str,
  grower_id: Text?,
  event: Event,
  prices: Prices? = none,
) {
  var crop = db.crops.get(crop_id) else panic("the caller has just found this crop")
  crop.revision += 1
  db.crops.put(crop_id, crop)
  entry = Entry { event, at: tx.now, grower_id, revision: crop.revision, prices }
  add(user, edit db, edit tx, crop_id, entry)
}

// Records something that leaves the crop's supply alone.
pub fn record(
  user: User,
  edit db: State,
  edit tx: Tx,
  crop_id: Str,
  grower_id: Text?,
  event: Event,
) {
  add(user, edit db, edit tx, crop_id, Entry { event, at: tx.now, grower_id, revision: none })
}

// Records a grower's new name on each crop that they've offered.
pub fn record_grower_renamed(user: User, edit db: State, edit tx: Tx, grower_id: Text, was: Str) {
  keep_lost_name(user, edit db, grower_id, was)
  for crop_id in access.crops_offered_by(db, user, grower_id) {
    invariant has_only_true_additions(old db, db, tx)
    invariant every id: Text {
      identical(db.crops.row(id)?.plan, (old db).crops.row(id)?.plan)
    }

    invariant every id: Text {
      db.history.count_in(:under(id))
        >= (old db).history.count_in(:under(id))
          + if identical(db.crops.row(id), (old db).crops.row(id)) { 0 } else { 1 }
    }

    record_change(user, edit db, edit tx, crop_id, grower_id, :grower_renamed(was))
  }
}

// Records the caller's new name on each crop whose history they've written in.
pub fn record_author_renamed(user: User, edit db: State, edit tx: Tx, was: Str) {
  keep_lost_name(user, edit db, user.id, was)
  var crop_ids = Set<Text>()
  for row in db.history.all() {
    if row.value().owner == user.id { _ = crop_ids.add(row.key().0) }
  }

  for crop_id in crop_ids {
    invariant has_only_true_additions(old db, db, tx)

    record(user, edit db, edit tx, crop_id, none, :author_renamed(was))
  }
}

// Saves an entry along with today's names, so that a new name can't change what it says.
pub fn add(user: User, edit db: State, edit tx: Tx, crop_id: Str, entry: Entry) {
  claim if succeeds {
    every id: Text {
      db.history.count_in(:under(id))
        == (old db).history.count_in(:under(id)) + if id == crop_id { 1 } else { 0 }
    }
  }

  // This is for the loops that call it.
  claim if rules.has_no_facts_to_check(entry) { has_only_true_additions(old db, db, tx) }

  // Whatever it adds is this entry, under this crop and with the right names.
  claim every key: (Text, Text) {
    identical(db.history.row(key), (old db).history.row(key))
      or (key.0 == crop_id
        and (old db).history.row(key) is none
        and db.history.row(key) is some(added)
        and has_names_of_today(added, db, tx)
        and rules.entry_in(added) is some(saved)
        and identical(saved, Entry { ..entry, byline: saved.byline }))
  }

  author = db.names.get(tx.user_id) else panic("every account is added with a name")

  // The first release let two people have one name.
  if not names.hold(edit db, tx.user_id, author) {
    fail calls.invalid("Someone else has your name too. First change yours, under your account.")
  }

  byline = Byline {
    author,
    is_manager: roles.is_manager(tx.role),
    grower: if entry.grower_id is some(id) { access.grower(db, user, id).profile.name } else { "" },
  }

  stored = Private(tx.user_id, Entry { ..entry, byline })
  db.history.insert((crop_id, tx.new_id()), stored)
}

// Whether the earlier entries are as they were, and any new one has the right names and no facts
// for the rules to check.
pub spec fn has_only_true_additions(before: State, after: State, tx: Tx) -> Bool {
  every key: (Text, Text) {
    match (before.history.row(key), after.history.row(key)) {
      (none, some(added)) => has_names_of_today(added, after, tx)
        and rules.entry_in(added) is some(entry)
        and rules.has_no_facts_to_check(entry)
      (earlier, later) => identical(earlier, later)
    }
  }
}

spec fn has_names_of_today(stored: Private<Entry>, db: State, tx: Tx) -> Bool {
  author = db.names.row(tx.user_id)
  rules.has_true_names(stored, author, roles.is_manager(tx.role), db.growers)
    and rules.holds_name(db.name_holders, tx.user_id, author)
}
