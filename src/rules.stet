// The rules that State.rules holds every change to. Each compares the book before a change with the
// book after it.
import server/private_rows { Private }
import server/store
import ../share/weekly { Weekly }
import ../share/weeks { Week }
import ./book { Entry, Event, Grower, HarvestMove, Offer, Rewording }
import ./names
import ./state { State, UserName }

// Whether no crop has been added, removed or given another plan.
pub fn plans_are_untouched(before: State, after: State) -> Bool {
  after.crops.all_changes(before.crops, (_, old_crop, new_crop) => old_crop?.plan == new_crop?.plan)
}

// A revision is never used twice, so a change can't be hidden by undoing it.
pub fn new_plans_are_counted(before: State, after: State) -> Bool {
  after.crops.all_changes(before.crops, (_, old_crop, new_crop) => {
    (some(was), some(now)) = (old_crop, new_crop) else return true
    now.revision > was.revision or now == was
  })
}

pub fn supply_changes_are_counted(before: State, after: State) -> Bool {
  after.offers.all_changes(before.offers, (key, old_offer, new_offer) => {
    (some(was), some(now)) = (before.crops.get(key.0), after.crops.get(key.0)) else return true
    now.revision > was.revision or is_same_supply(old_offer, new_offer)
  })
}

fn is_same_supply(old_offer: Offer?, new_offer: Offer?) -> Bool {
  (some(was), some(now)) = (old_offer, new_offer) else return false
  was.terms == now.terms
    and was.agreed == now.agreed
    and (was.stage == now.stage or (was.stage.is_open and now.stage.is_open))
}

// Whether nothing has been signed, ended or changed in an agreement.
pub fn agreements_are_untouched(before: State, after: State) -> Bool {
  after.offers.all_changes(before.offers, (_, old_offer, new_offer) => {
    old_offer?.signed_on_revision == new_offer?.signed_on_revision
      and agreed(old_offer) == agreed(new_offer)
  })
}

// What's agreed only changes with the latest revision, or by ending the agreement.
pub fn signings_saw_the_latest(before: State, after: State) -> Bool {
  after.offers.all_changes(before.offers, (key, old_offer, new_offer) => {
    seen = new_offer?.signed_on_revision else return true
    before.crops.get(key.0)?.revision == seen
      or (old_offer?.signed_on_revision == seen and agreed(old_offer) == agreed(new_offer))
      or is_sample_coming_or_going(before, after, key.0)
  })
}

// In each remaining week, a signed offer supplies no more than it offers, and any other supplies
// nothing.
pub fn agreements_are_within_offers(before: State, after: State, this_week: Week) -> Bool {
  after.offers.all_changes(before.offers, (_, old_offer, new_offer) => {
    offer = new_offer else return true
    if old_offer is some(was) and promised(was) == promised(offer) and was.agreed == offer.agreed {
      return true
    }

    offer.agreed == promised(offer) or offer.agreed.first_above(promised(offer), this_week) is none
  })
}

// An agreement only runs out of crates as its weeks pass.
pub fn agreements_have_crates(before: State, after: State, this_week: Week) -> Bool {
  after.offers.all_changes(before.offers, (key, old_offer, new_offer) => {
    offer = new_offer else return true
    offer.stage is not :signed
      or (old_offer is some(was) and was.stage is :signed and was.agreed == offer.agreed)
      or is_sample_coming_or_going(before, after, key.0)
      or offer.agreed.since(this_week).total() > 0
  })
}

// A signed offer keeps its price, and isn't removed. Ending its agreement keeps all of its crates.
pub fn signed_offers_are_kept(before: State, after: State) -> Bool {
  after.offers.all_changes(before.offers, (key, old_offer, new_offer) => {
    was = old_offer else return true
    if was.stage is not :signed or is_sample_coming_or_going(before, after, key.0) { return true }
    now = new_offer else return false
    if now.stage is :signed { now.terms.price == was.terms.price } else { now.terms == was.terms }
  })
}

// An amendment either leaves the offer alone, or drops it to what's agreed in just the cut weeks.
pub fn amendments_only_drop_cut_weeks(before: State, after: State) -> Bool {
  after.offers.all_changes(before.offers, (_, old_offer, new_offer) => {
    (some(was), some(now)) = (old_offer, new_offer) else return true
    if was.stage is not :signed or was.agreed == now.agreed or was.terms == now.terms {
      return true
    }

    now.terms.crates.matches(now.agreed, week => now.agreed.at(week) < was.agreed.at(week))
      and now.terms.crates.matches(
        was.terms.crates,
        week => now.agreed.at(week) >= was.agreed.at(week),
      )
  })
}

// What gets signed was already in the book, as an open offer with the same crates and price.
pub fn signings_are_of_open_offers(before: State, after: State) -> Bool {
  after.offers.all_changes(before.offers, (key, old_offer, new_offer) => {
    offer = new_offer else return true
    offer.stage is not :signed
      or old_offer?.stage == :signed
      or (old_offer is some(was) and was.stage is not :refused and was.terms == offer.terms)
      or is_sample_coming_or_going(before, after, key.0)
  })
}

pub fn past_supply_is_fixed(before: State, after: State, this_week: Week) -> Bool {
  after.offers.all_changes(before.offers, (key, old_offer, new_offer) => {
    is_sample_coming_or_going(before, after, key.0)
      or agreed(old_offer).matches(agreed(new_offer), week => week < this_week)
  })
}

// A new crop has no past. One that's removed takes its past with it.
pub fn past_need_is_fixed(before: State, after: State, this_week: Week) -> Bool {
  after.crops.all_changes(before.crops, (id, old_crop, new_crop) => {
    crop = new_crop else return true
    is_sample_coming_or_going(before, after, id)
      or crop.plan.need.matches(old_crop?.plan.need else Weekly {}, week => week < this_week)
  })
}

// The sample's crops come with a past, into a book that has no crops, and take it away with them.
fn is_sample_coming_or_going(before: State, after: State, crop_id: Str) -> Bool {
  (before.crops.size() == 0 and after.crops.get(crop_id)?.is_sample == true)
    or (not after.crops.has(crop_id) and before.crops.get(crop_id)?.is_sample == true)
}

pub fn real_crops_stay_real(before: State, after: State) -> Bool {
  after.crops.all_changes(before.crops, (_, old_crop, new_crop) => {
    old_crop?.is_sample != false or new_crop?.is_sample != true
  })
}

// An earlier release may have saved such an offer, so this only tests the new ones.
pub fn new_offers_keep_the_sample_apart(before: State, after: State) -> Bool {
  after.offers.all_changes(before.offers, (key, old_offer, new_offer) => {
    (none, some(_)) = (old_offer, new_offer) else return true
    (after.crops.get(key.0)?.is_sample == true) == is_sample(after.growers.get(key.1))
  })
}

// So nothing that someone has typed about a grower can go with the sample.
pub fn sample_growers_stay_made_up(before: State, after: State) -> Bool {
  after.growers.all_changes(before.growers, (_, old_row, new_row) => {
    (some(was), some(now)) = (grower_in(old_row), grower_in(new_row)) else return true
    if was.is_sample { now.profile == was.profile } else { not now.is_sample }
  })
}

// The rules above let a sample crop take its agreements with it. This leaves it only its own.
pub fn real_agreements_stay(before: State, after: State) -> Bool {
  after.offers.all_changes(before.offers, (key, old_offer, new_offer) => {
    old_offer?.stage != :signed or new_offer is not none or is_sample(before.growers.get(key.1))
  })
}

pub fn is_sample(stored: Private<Grower>?) -> Bool { grower_in(stored)?.is_sample == true }

pub fn grower_in(stored: Private<Grower>?) -> Grower? {
  row = try stored
  copy try inside(row)
}

fn agreed(offer: Offer?) -> Weekly { offer?.agreed else Weekly {} }

fn promised(offer: Offer) -> Weekly {
  if offer.stage is :signed { offer.terms.crates } else { Weekly {} }
}

// An entry only goes when its whole crop does.
pub fn history_is_kept(before: State, after: State) -> Bool {
  after.history.all_changes(before.history, (key, old_entry, new_entry) => {
    old_entry is none or (new_entry is none and not after.crops.has(key.0))
  })
}

// An entry that has no byline shows today's names, so one that it shows can't just be dropped.
pub fn lost_names_are_kept(before: State, after: State) -> Bool {
  after.names.all_changes(before.names, (id, was, now) => {
    was is none or was == now or may_lose_name(after, id)
  })
    and after.growers.all_changes(before.growers, (id, was, now) => {
      was is none
        or grower_in(was)?.profile.name == grower_in(now)?.profile.name
        or may_lose_name(after, id)
    })
}

fn may_lose_name(db: State, id: Str) -> Bool {
  if db.lost_names.has(id) { return true }
  for row in db.history.all() {
    stored = row.value()
    entry = inside(stored) else return false
    if entry.byline is none and (stored.owner == id or entry.grower_id == id) { return false }
  }

  true
}

// A new entry is saved with its author's name and role, and with its grower's name.
pub fn entries_have_true_names(
  before: State,
  after: State,
  author_id: Str,
  is_manager: Bool,
) -> Bool {
  after.history.all_changes(before.history, (_, old_entry, new_entry) => {
    (none, some(stored)) = (old_entry, new_entry) else return true
    has_true_names(stored, after.names.get(author_id), is_manager, after.growers)
  })
}

pub fn has_true_names(
  stored: Private<Entry>,
  author: UserName?,
  is_manager: Bool,
  growers: store.Table<Text, Private<Grower>>,
) -> Bool {
  entry = inside(stored) else return false
  (some(byline), some(name)) = (entry.byline, author) else return false
  byline.author == name
    and byline.is_manager == is_manager
    and is_name_of(growers, entry.grower_id, byline.grower)
}

// A name never passes to someone else, so this stops two people from ever writing under one.
pub fn authors_hold_their_names(before: State, after: State, author_id: Str) -> Bool {
  after.history.all_changes(before.history, (_, old_entry, new_entry) => {
    (none, some(_)) = (old_entry, new_entry) else return true
    holds_name(after.name_holders, author_id, after.names.get(author_id))
  })
}

pub fn holds_name(holders: store.Table<Text, Text>, user_id: Str, name: UserName?) -> Bool {
  holders.get(names.key_of(name else return false)) is some(holder) and holder == user_id
}

// An entry only tells of a signing or an ending if there was one, and counts just its remaining
// weeks.
pub fn agreements_are_reported_truly(before: State, after: State, this_week: Week) -> Bool {
  after.history.all_changes(before.history, (key, old_entry, new_entry) => {
    (none, some(stored)) = (old_entry, new_entry) else return true
    entry = inside(stored) else return false
    if entry.event is :signed(..) { return false }  // That leaves out what was offered.
    (:signed_out_of(crates, _, _) | :ended(crates, _)) = entry.event else return true
    offer_key = (key.0, entry.grower_id else return false)
    (some(was), some(now)) =
      (before.offers.get(offer_key), after.offers.get(offer_key)) else return false
    if entry.event is :signed_out_of(_, offered, _) {
      was.stage is not :signed
        and now.stage is :signed
        and crates == now.agreed.since(this_week).total()
        and offered == now.terms.crates.since(this_week).total()
    } else {
      was.stage is :signed
        and now.stage is not :signed
        and crates == was.agreed.since(this_week).total()
    }
  })
}

// An entry only tells of an amendment that changed something. It has the remaining weeks' figures
// from just before and just after, and says whether the offer changed too.
pub fn amendments_are_reported_truly(before: State, after: State, this_week: Week) -> Bool {
  after.history.all_changes(before.history, (key, old_entry, new_entry) => {
    (none, some(stored)) = (old_entry, new_entry) else return true
    entry = inside(stored) else return false
    :amended(told) = entry.event else return true
    offer_key = (key.0, entry.grower_id else return false)
    (some(was), some(now)) =
      (before.offers.get(offer_key), after.offers.get(offer_key)) else return false
    was.stage is :signed
      and now.stage is :signed
      and not told.was.matches(told.now, _ => true)
      and told.was.matches(was.agreed.since(this_week), _ => true)
      and told.now.matches(now.agreed.since(this_week), _ => true)
      and told.is_offer_dropped != now.terms.crates.matches(was.terms.crates, _ => true)
  })
}

// An entry only tells of a move if every crate in the remaining weeks went just that far, and
// nothing else about the offer changed.
pub fn moves_are_reported_truly(before: State, after: State, this_week: Week) -> Bool {
  after.history.all_changes(before.history, (key, old_entry, new_entry) => {
    (none, some(stored)) = (old_entry, new_entry) else return true
    entry = inside(stored) else return false
    :harvest_moved(told) = entry.event else return true
    offer_key = (key.0, entry.grower_id else return false)
    (some(was), some(now)) =
      (before.offers.get(offer_key), after.offers.get(offer_key)) else return false
    was.stage is not :refused
      and differ_only_in_crates(was, now)
      and is_true_move(told, was.terms.crates, now.terms.crates, this_week)
  })
}

fn differ_only_in_crates(was: Offer, now: Offer) -> Bool {
  now.terms.price == was.terms.price
    and now.stage == was.stage
    and now.buyer_id == was.buyer_id
    and now.follow_up == was.follow_up
    and now.agreed == was.agreed
}

fn is_true_move(told: HarvestMove, was: Weekly, now: Weekly, this_week: Week) -> Bool {
  (taken, landed) = (was.since(this_week), now.since(this_week))
  now.matches(was, week => week < this_week)
    and landed.matches(taken.shifted(told.shift.offset()), _ => true)
    and told.crates == taken.total()
    and told.crates == landed.total()
    and taken.first_and_last() == told.was
    and landed.first_and_last() == told.now
}

// If a crop's name or its crate changes, any entry that goes with that says how, and says how its
// need changed too. No entry tells of such a change if there wasn't one.
pub fn redefinitions_are_reported_truly(before: State, after: State, this_week: Week) -> Bool {
  after.history.all_changes(before.history, (key, old_entry, new_entry) => {
    (none, some(stored)) = (old_entry, new_entry) else return true
    entry = inside(stored) else return false
    (some(was), some(now)) = (before.crops.get(key.0)?.plan, after.crops.get(key.0)?.plan)
      else return entry.event is not :redefined(_)
    :redefined(told) = entry.event else return was.name == now.name and was.crate == now.crate
    is_true_rewording(told.name, was.name, now.name)
      and is_true_rewording(told.crate, was.crate, now.crate)
      and if told.need is some(totals) {
        totals == (was.need.since(this_week).total(), now.need.since(this_week).total())
      } else {
        was.need == now.need
      }
  })
}

fn is_true_rewording(told: Rewording?, was: Str, now: Str) -> Bool {
  rewording = told else return was == now
  was != now and rewording.was == was and rewording.now == now
}

// An entry for an offer that's new, changed or signed has its prices, and no entry has any others.
pub fn prices_are_reported_truly(before: State, after: State) -> Bool {
  after.history.all_changes(before.history, (key, old_entry, new_entry) => {
    (none, some(stored)) = (old_entry, new_entry) else return true
    entry = inside(stored) else return false
    prices = entry.prices else return not needs_prices(entry.event)
    offer_key = (key.0, entry.grower_id else return false)
    offer = after.offers.get(offer_key) else return false
    prices.was == before.offers.get(offer_key)?.terms.price and prices.now == offer.terms.price
  })
}

fn needs_prices(event: Event) -> Bool {
  event is :offered(_)
    | :offer_changed(..)
    | :repriced
    | :signed(..)
    | :signed_out_of(..)
    | :amended(_)
    | :harvest_moved(_)
}

// Whatever happens to a crop or to one of its offers adds to its history.
pub fn changes_are_recorded(before: State, after: State) -> Bool {
  is_just_the_sample(before, after)
    or (after.offers.all_changes(before.offers, (key, _, _) => has_grown(before, after, key.0))
      and after.crops.all_changes(
        before.crops,
        (id, _, crop) => crop is none or has_grown(before, after, id),
      ))
}

fn has_grown(before: State, after: State, crop_id: Text) -> Bool {
  after.history.count_under(crop_id) > before.history.count_under(crop_id)
}

fn is_just_the_sample(before: State, after: State) -> Bool {
  after.offers.all_changes(
    before.offers,
    (key, _, _) => is_sample_coming_or_going(before, after, key.0),
  )
    and after.crops.all_changes(
      before.crops,
      (id, _, _) => is_sample_coming_or_going(before, after, id),
    )
}

// Whether an entry has nothing to say about an agreement, a price or what's being bought.
pub spec fn leaves_terms_out(entry: Entry) -> Bool {
  entry.event is not (:ended(..) | :redefined(_))
    and not needs_prices(entry.event)
    and entry.prices is none
}

pub spec fn entry_in(stored: Private<Entry>) -> Entry? { inside(stored) }

fn is_name_of(growers: store.Table<Text, Private<Grower>>, grower_id: Text?, name: Str) -> Bool {
  id = grower_id else return name.is_empty()
  growers.get(id) is some(stored) and inside(stored) is some(grower) and grower.profile.name == name
}

fn inside<T>(stored: Private<T>) -> read T? {
  from stored

  stored.read(private_rows.read_as(stored.owner))
}
