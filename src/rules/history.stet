// Rules that the history is whole, is never rewritten, and has the right names.
part of rules

// Whatever happens to a crop or to one of its offers adds to its history.
pub fn changes_are_recorded(before: State, after: State) -> Bool {
  is_just_the_sample(before, after)
    or (after.offers.all_changes(before.offers, (key, _, _) => has_grown(before, after, key.0))
      and after.crops.all_changes(
        before.crops,
        (id, _, crop) => crop is none or has_grown(before, after, id),
      ))
}

fn has_grown(before: State, after: State, crop_id: Text) -> Bool {
  after.history.count_under(crop_id) > before.history.count_under(crop_id)
}

// An entry only goes when its whole crop does.
pub fn history_is_kept(before: State, after: State) -> Bool {
  after.history.all_changes(before.history, (key, old_entry, new_entry) => {
    old_entry is none or (new_entry is none and not after.crops.has(key.0))
  })
}

// An entry that has no byline shows today's names, so one that it shows can't just be dropped.
pub fn lost_names_are_kept(before: State, after: State) -> Bool {
  after.names.all_changes(before.names, (id, was, now) => {
    was is none or was == now or may_lose_name(after, id)
  })
    and after.growers.all_changes(before.growers, (id, was, now) => {
      was is none
        or grower_in(was)?.profile.name == grower_in(now)?.profile.name
        or may_lose_name(after, id)
    })
}

fn may_lose_name(db: State, id: Str) -> Bool {
  if db.lost_names.has(id) { return true }
  for row in db.history.all() {
    stored = row.value()
    entry = inside(stored) else return false
    if entry.byline is none and (stored.owner == id or entry.grower_id == id) { return false }
  }

  true
}

// A new entry is saved with its author's name and role, and with its grower's name.
pub fn entries_have_true_names(
  before: State,
  after: State,
  author_id: Str,
  is_manager: Bool,
) -> Bool {
  after.history.all_changes(before.history, (_, old_entry, new_entry) => {
    (none, some(stored)) = (old_entry, new_entry) else return true
    has_true_names(stored, after.names.get(author_id), is_manager, after.growers)
  })
}

pub fn has_true_names(
  stored: Private<Entry>,
  author: UserName?,
  is_manager: Bool,
  growers: store.Table<Text, Private<Grower>>,
) -> Bool {
  entry = inside(stored) else return false
  (some(byline), some(name)) = (entry.byline, author) else return false
  byline.author == name
    and byline.is_manager == is_manager
    and is_name_of(growers, entry.grower_id, byline.grower)
}

fn is_name_of(growers: store.Table<Text, Private<Grower>>, grower_id: Text?, name: Str) -> Bool {
  id = grower_id else return name.is_empty()
  growers.get(id) is some(stored) and inside(stored) is some(grower) and grower.profile.name == name
}

// A name never passes to someone else, so this stops two people from ever writing under one.
pub fn authors_hold_their_names(before: State, after: State, author_id: Str) -> Bool {
  after.history.all_changes(before.history, (_, old_entry, new_entry) => {
    (none, some(_)) = (old_entry, new_entry) else return true
    holds_name(after.name_holders, author_id, after.names.get(author_id))
  })
}

pub fn holds_name(holders: store.Table<Text, Text>, user_id: Str, name: UserName?) -> Bool {
  holders.get(names.key_of(name else return false)) is some(holder) and holder == user_id
}
