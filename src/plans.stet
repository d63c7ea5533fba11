// The manager's plan for each crop: the crates that are wanted in each week of its season.
import calls { Edit, Seen }
import server/backend { Now, Tx, User }
import ../share/cells
import ../share/cells { Cell }
import ../share/weekly { Weekly }
import ../share/weeks { Week }
import ./access
import ./book { Crop, Event, Line, Name, Offer, Plan, Redefinition, Rewording, Terms }
import ./calendar
import ./history
import ./names
import ./rules
import ./state { State }

const longest_season = 53

// `need` has only the remaining weeks.
pub data PlanForm { name: Name, crate: Line = "", need: List<Cell> = [] }

fn PlanForm.of(plan: Plan, now: Moment) -> PlanForm {
  remaining = plan.need.since(calendar.this_week(now))
  PlanForm { name: plan.name, crate: plan.crate, need: cells.spanning(remaining) }
}

export query form(user: User, db: State, now: Now, id: Text) -> PlanForm {
  PlanForm.of(access.crop_to_plan(db, user, id).plan, now)
}

// The earliest week that a new crop's season can start in.
export query first_open_week(user: User, now: Now) -> Week {
  access.check_may_plan(user)
  calendar.this_week(now)
}

// Returns the new crop's id.
export mutation add(user: User, edit db: State, edit tx: Tx, typed: PlanForm) -> Text {
  access.check_may_plan(user)
  id = tx.new_id()
  need = calendar.retyped(Weekly {}, typed.need, tx.now)
  plan = Plan { name: typed.name, crate: typed.crate, need }
  check_plan(db, id, plan, is_sample: false)
  db.crops.insert(id, Crop { plan })
  history.record_change(user, edit db, edit tx, id, none, :planned(need.total()))
  id
}

export mutation update(
  user: User,
  edit db: State,
  edit tx: Tx,
  id: Text,
  change: Edit<PlanForm>,
) -> PlanForm {
  crop = access.crop_to_plan(db, user, id)
  typed = change.over(PlanForm.of(crop.plan, tx.now))
  need = calendar.retyped(crop.plan.need, typed.need, tx.now)
  plan = Plan { name: typed.name, crate: typed.crate, need }
  if plan != crop.plan {
    check_plan(db, id, plan, is_sample: crop.is_sample)
    db.crops.put(id, Crop { ..crop, plan })
    event = change_between(crop.plan, plan, calendar.this_week(tx.now))
    history.record_change(user, edit db, edit tx, id, none, event)
  }

  PlanForm.of(plan, tx.now)
}

fn change_between(was: Plan, now: Plan, this_week: Week) -> Event {
  totals = (was.need.since(this_week).total(), now.need.since(this_week).total())
  (name, crate) = (rewording(was.name, now.name), rewording(was.crate, now.crate))
  if name is none and crate is none { return :replanned(totals.0, totals.1) }
  :redefined(Redefinition { name, crate, need: if was.need == now.need { none } else { totals } })
}

fn rewording(was: Str, now: Str) -> Rewording? {
  if was == now { none } else { Rewording { was, now } }
}

// Copies a crop to the next year, and returns the copy's id. Every grower has to be approached
// again, so their offers come along with no stage, price or agreement. In an older book, a sample
// crop may have offers from real growers, which are left out.
export mutation repeat(user: User, edit db: State, edit tx: Tx, id: Text) -> Text {
  crop = access.crop_to_plan(db, user, id)
  (next_id, is_sample) = (tx.new_id(), crop.is_sample)
  plan = Plan { ..crop.plan, need: next_year(crop.plan.need, tx.now) }
  check_plan(db, next_id, plan, is_sample: is_sample)
  db.crops.insert(next_id, Crop { plan, is_sample })
  original = copy db.offers
  for grower_id, offer in access.offers_for_crop(db, user, id) {
    invariant every key: (Text, Text) {
      key.0 == next_id or identical(db.offers.row(key), original.row(key))
    }

    invariant every id_of_grower: Text {
      identical(db.offers.row((next_id, id_of_grower)), original.row((next_id, id_of_grower)))
        or rules.is_sample(db.growers.row(id_of_grower)) == is_sample
    }

    if original.has((next_id, grower_id)) { panic("a new crop has no offers") }
    if access.grower(db, user, grower_id).is_sample != is_sample { continue }
    terms = Terms { crates: next_year(offer.terms.crates, tx.now) }
    db.offers.insert((next_id, grower_id), Offer { terms, buyer_id: offer.buyer_id })
  }

  history.record_change(user, edit db, edit tx, next_id, none, :planned(plan.need.total()))
  next_id
}

fn next_year(crates: Weekly, now: Moment) -> Weekly {
  calendar.retyped(Weekly {}, cells.spanning(crates.a_year_later()), now)
}

// For a crop that was added by mistake.
export mutation remove(user: User, edit db: State, id: Text, revision: Seen<Int>) {
  revision.check_unchanged(access.crop_to_plan(db, user, id).revision)
  if db.offers.count_under(id) > 0 {
    fail calls.invalid("Growers have made offers for this crop, so it stays in the book.")
  }

  db.crops.remove(id)
  _ = db.history.remove_range(:under(id))
}

fn check_plan(db: State, id: Str, plan: Plan, is_sample: Bool) {
  season = weekly.span([plan.need])
  if season.is_empty() {
    fail calls.invalid("Enter the crates wanted in at least one coming week.")
  }

  if season.size > longest_season {
    fail calls.invalid("A season can last a year at most. Add the next one as a crop of its own.")
  }

  var in_the_way = List<Crop>()
  for row in db.crops.all_with_key(it => it.name, names.key_of(plan.name)) {
    other = row.value()
    if row.key() != id and weekly.span([other.plan.need]).any(week => season.has(week)) {
      in_the_way.push(other)
    }
  }

  if not is_sample and in_the_way.first_where(it => it.is_sample) is some(other) {
    message = "The sample's {other.plan.name} season is in those weeks. Clear the sample first."
    fail calls.invalid(message, field: "name")
  }

  if in_the_way.first() is some(other) {
    fail calls.invalid("{other.plan.name} already has a season in those weeks.", field: "name")
  }
}
