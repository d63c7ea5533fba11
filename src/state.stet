// What the server saves, and the rules that it follows. Rows are held in memory, and each change is
// synced to a log on disk before the reply is sent.
import server/members
import server/private_rows { Private }
import server/saved_state
import server/store
import ./book { Crop, Entry, Grower, Offer }
import ./calendar
import ./names as book_names
import ./roles
import ./roles { Role }
import ./rules as book_rules

pub type UserName = book.Name

// Growers' contact details and what they've said would hurt most to leak, so those rows are
// private. Each one's owner is the person who added it.
pub type State {
  // By user id. Show these to others, and not email addresses.
  pub names: store.Table<Text, UserName> = store.Table(),

  // Whose each name is for good, once they've written under it or given it up. By `names.key_of`.
  pub name_holders: store.Table<Text, Text> = store.Table(),
  pub growers: store.Table<Text, Private<Grower>> = store.Table(),                  // by id
  pub crops: store.Table<Text, Crop, store.InMemory, CropIndexes> = store.Table(),  // by id

  // By the crop's id and then the grower's.
  pub offers: store.Table<(Text, Text), Offer, store.InMemory, OfferIndexes> = store.Table(),

  // By the crop's id and then the entry's own, so each crop's are in the order that they were made.
  pub history: store.Table<(Text, Text), Private<Entry>> = store.Table(),

  // For entries that have no byline, the name that a person or a grower has since lost. By id.
  pub lost_names: store.Table<Text, Private<Text>> = store.Table(),
}

pub State is store.Tables

// Whether the book has nothing in it yet.
pub fn State.is_blank(self) -> Bool {
  @growers.size() == 0 and @crops.size() == 0 and @offers.size() == 0 and @history.size() == 0
}

// The seasons of one crop share a name, however it's spelled.
pub data CropIndexes { name: store.Index<Text> }

pub CropIndexes is store.Indexes<Text, Crop> {
  fn add_keys(edit self, _id: Text, crop: Crop) { @name.add(book_names.key_of(crop.plan.name)) }
}

pub data OfferIndexes { grower: store.Index<Text> }

pub OfferIndexes is store.Indexes<(Text, Text), Offer> {
  fn add_keys(edit self, key: (Text, Text), _offer: Offer) { @grower.add(key.1) }
}

pub const database = saved_state.Database<State>.new()

// Users sign in with an email address that they've shown is theirs. Their session is in a cookie.
pub const store_options: saved_state.Options = saved_state.Options {
  members: members.Options {
    token_transport: :cookie,
    names: :confirmed_emails,
    top_role: Role.manager.rank(),  // So that a manager who leaves can be removed by another.
  },
}

pub State is saved_state.Stored {
  keeps_members = true
  keeps_jobs = true
  staff_role = Role.manager.rank()  // The lowest rank for an export that takes `Staff`.

  // These run after every change, whichever mutation made it. If one is broken, nothing is saved.
  fn rules(before: State, after: State, edit tx: saved_state.Tx) {
    State { names, name_holders, growers: _, crops: _, offers: _, history, lost_names } = after
    (is_manager, this_week) = (roles.is_manager(tx.role), calendar.this_week(tx.now))

    only_own_name = names.all_changes(before.names, (member_id, _, _) => member_id == tx.user_id)
    kept_only_own_name =
      tx.keeps_rule("only a manager can set someone else's name", only_own_name or is_manager)
    proved require kept_only_own_name

    stays_held = name_holders.all_old_rows(before.name_holders, _ => false)
    kept_stays_held = tx.keeps_rule("a name never passes to someone else", stays_held)
    proved require kept_stays_held

    may_plan = is_manager or book_rules.plans_are_untouched(before, after)
    kept_may_plan = tx.keeps_rule("only a manager sets the crates wanted", may_plan)
    proved require kept_may_plan

    may_sign = is_manager or book_rules.agreements_are_untouched(before, after)
    kept_may_sign = tx.keeps_rule("only a manager signs, amends or ends an agreement", may_sign)
    proved require kept_may_sign

    // The next three together stop a signing or an amendment from a screen that's out of date.
    plans_counted = book_rules.new_plans_are_counted(before, after)
    kept_plans_counted = tx.keeps_rule("a new plan is a new revision", plans_counted)
    proved require kept_plans_counted

    supply_counted = book_rules.supply_changes_are_counted(before, after)
    kept_supply_counted =
      tx.keeps_rule("a change to a crop's supply is a new revision", supply_counted)
    proved require kept_supply_counted

    saw_latest = book_rules.agreements_saw_the_latest(before, after)
    kept_saw_latest =
      tx.keeps_rule("a signing or an amendment has seen the latest revision", saw_latest)
    proved require kept_saw_latest

    as_offered = book_rules.agreements_are_within_offers(before, after, this_week)
    kept_as_offered = tx.keeps_rule("the supply is within what's offered and signed", as_offered)
    proved require kept_as_offered

    has_crates = book_rules.agreements_have_crates(before, after, this_week)
    kept_has_crates = tx.keeps_rule("at least one crate is signed", has_crates)
    proved require kept_has_crates

    terms_fixed = book_rules.signed_offers_are_kept(before, after)
    kept_terms_fixed = tx.keeps_rule("a signed offer stays, at its price", terms_fixed)
    proved require kept_terms_fixed

    only_cuts = book_rules.amendments_only_drop_cut_weeks(before, after)
    kept_only_cuts = tx.keeps_rule("an amendment only drops the offer in its cut weeks", only_cuts)
    proved require kept_only_cuts

    was_open = book_rules.signings_are_of_open_offers(before, after)
    kept_was_open = tx.keeps_rule("only an open offer is signed, on its own terms", was_open)
    proved require kept_was_open

    past_fixed = book_rules.past_supply_is_fixed(before, after, this_week)
    kept_past_fixed = tx.keeps_rule("the supply in a past week doesn't change", past_fixed)
    proved require kept_past_fixed

    need_fixed = book_rules.past_need_is_fixed(before, after, this_week)
    kept_need_fixed = tx.keeps_rule("the need in a past week doesn't change", need_fixed)
    proved require kept_need_fixed

    stays_real = book_rules.real_crops_stay_real(before, after)
    kept_stays_real = tx.keeps_rule("a real crop never becomes a sample", stays_real)
    proved require kept_stays_real

    apart = book_rules.new_offers_keep_the_sample_apart(before, after)
    kept_apart = tx.keeps_rule("no new offer joins the sample to real work", apart)
    proved require kept_apart

    made_up = book_rules.sample_growers_stay_made_up(before, after)
    kept_made_up = tx.keeps_rule("a sample grower never has real details", made_up)
    proved require kept_made_up

    still_signed = book_rules.real_agreements_stay(before, after)
    kept_still_signed = tx.keeps_rule("a real grower's agreement isn't removed", still_signed)
    proved require kept_still_signed

    history_kept = book_rules.history_is_kept(before, after)
      and lost_names.all_old_rows(before.lost_names, _ => false)
    kept_history_kept = tx.keeps_rule("the history is never rewritten", history_kept)
    proved require kept_history_kept

    in_own_name = history.all_new_values(before.history, row => row.owner, id => id == tx.user_id)
    kept_in_own_name =
      tx.keeps_rule("nobody writes in the history under another's name", in_own_name)
    proved require kept_in_own_name

    true_names = book_rules.entries_have_true_names(before, after, tx.user_id, is_manager)
    kept_true_names = tx.keeps_rule("an entry has the names and the role of its day", true_names)
    proved require kept_true_names

    holds_name = book_rules.authors_hold_their_names(before, after, tx.user_id)
    kept_holds_name = tx.keeps_rule("an author's name is theirs alone", holds_name)
    proved require kept_holds_name

    true_reports = book_rules.agreements_are_reported_truly(before, after, this_week)
    kept_true_reports =
      tx.keeps_rule("an entry has the crates that were signed or lost", true_reports)
    proved require kept_true_reports

    true_figures = book_rules.amendments_are_reported_truly(before, after, this_week)
    kept_true_figures = tx.keeps_rule("an entry has the figures that were amended", true_figures)
    proved require kept_true_figures

    true_moves = book_rules.moves_are_reported_truly(before, after, this_week)
    kept_true_moves = tx.keeps_rule("a move takes every crate as far as its entry says", true_moves)
    proved require kept_true_moves

    true_plans = book_rules.redefinitions_are_reported_truly(before, after, this_week)
    kept_true_plans = tx.keeps_rule("an entry has a crop's old and new name and crate", true_plans)
    proved require kept_true_plans

    true_prices = book_rules.prices_are_reported_truly(before, after)
    kept_true_prices = tx.keeps_rule("an entry has the offer's price of its moment", true_prices)
    proved require kept_true_prices

    recorded = book_rules.changes_are_recorded(before, after)
    kept_recorded = tx.keeps_rule("every change is in its crop's history", recorded)
    proved require kept_recorded

    tx.guard_rule("an older entry keeps its names", book_rules.lost_names_are_kept(before, after))
  }

  // A release also tests these on the rows that it starts with.
  fn invariants(before: State, after: State, edit checks: saved_state.Checks) {
    State { growers, crops, offers, .. } = after

    // An offer's key never changes, so this only has to test the new ones.
    has_both = offers.all_changes(before.offers, (key, old_offer, offer) => {
      old_offer is not none or offer is none or (crops.has(key.0) and growers.has(key.1))
    })

    kept_has_both = checks.keeps_rule("an offer's crop and grower are in the book", has_both)
    proved require kept_has_both

    keeps_crops = crops.all_changes(before.crops, (id, _, crop) => {
      crop is not none or offers.count_under(id) == 0
    })

    keeps_growers = growers.all_changes(before.growers, (id, _, grower) => {
      grower is not none or offers.count_by(it => it.grower, id) == 0
    })

    kept_crops = checks.keeps_rule("a crop or a grower that has offers stays", keeps_crops)
    proved require kept_crops
    kept_growers = checks.keeps_rule("a crop or a grower that has offers stays", keeps_growers)
    proved require kept_growers
  }
}
