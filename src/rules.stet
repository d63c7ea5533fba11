// The rules that State.rules holds every change to. Each compares the book before a change with the
// book after it.
import ./book { Offer }
import ./state { State }

// Whether no crop has been added, removed or given another plan.
pub fn plans_are_untouched(before: State, after: State) -> Bool {
  after.crops.all_changes(before.crops, (_, old_crop, new_crop) => old_crop?.plan == new_crop?.plan)
}

// A revision is never used twice, so a change can't be hidden by undoing it.
pub fn new_plans_are_counted(before: State, after: State) -> Bool {
  after.crops.all_changes(before.crops, (_, old_crop, new_crop) => {
    (some(was), some(now)) = (old_crop, new_crop) else return true
    now.revision > was.revision or now == was
  })
}

pub fn supply_changes_are_counted(before: State, after: State) -> Bool {
  after.offers.all_changes(before.offers, (key, old_offer, new_offer) => {
    (some(was), some(now)) = (before.crops.get(key.0), after.crops.get(key.0)) else return true
    now.revision > was.revision or is_same_supply(old_offer, new_offer)
  })
}

fn is_same_supply(old_offer: Offer?, new_offer: Offer?) -> Bool {
  (some(was), some(now)) = (old_offer, new_offer) else return false
  was.terms == now.terms
    and was.agreed == now.agreed
    and (was.stage == now.stage or (was.stage.is_open and now.stage.is_open))
}

// An entry only goes when its whole crop does.
pub fn history_is_kept(before: State, after: State) -> Bool {
  after.history.all_changes(before.history, (key, old_entry, new_entry) => {
    old_entry is none or (new_entry is none and not after.crops.has(key.0))
  })
}
