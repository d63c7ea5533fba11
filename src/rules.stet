// The rules that State.rules holds every change to. Each compares the book before a change with the
// book after it.
import ./state { State }

// Whether no crop has been added, removed or given another plan.
pub fn plans_are_untouched(before: State, after: State) -> Bool {
  after.crops.all_changes(before.crops, (_, old_crop, new_crop) => old_crop?.plan == new_crop?.plan)
}

// A revision is never used twice, so a change can't be hidden by undoing it.
pub fn new_plans_are_counted(before: State, after: State) -> Bool {
  after.crops.all_changes(before.crops, (_, old_crop, new_crop) => {
    (some(was), some(now)) = (old_crop, new_crop) else return true
    now.revision > was.revision or now == was
  })
}

// An entry only goes when its whole crop does.
pub fn history_is_kept(before: State, after: State) -> Bool {
  after.history.all_changes(before.history, (key, old_entry, new_entry) => {
    old_entry is none or (new_entry is none and not after.crops.has(key.0))
  })
}
