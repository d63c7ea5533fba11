// Rules on a crop's plan.
part of rules

// Whether no crop has been added, removed or given another plan.
pub fn plans_are_untouched(before: State, after: State) -> Bool {
  after.crops.all_changes(before.crops, (_, old_crop, new_crop) => old_crop?.plan == new_crop?.plan)
}

// A new crop has no past. One that's removed takes its past with it.
pub fn past_need_is_fixed(before: State, after: State, this_week: Week) -> Bool {
  after.crops.all_changes(before.crops, (id, old_crop, new_crop) => {
    crop = new_crop else return true
    is_sample_coming_or_going(before, after, id)
      or crop.plan.need.matches(old_crop?.plan.need else Weekly {}, week => week < this_week)
  })
}
