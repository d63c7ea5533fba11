// Each crop's need and supply, for everyone to read.
import unicode
import server/backend { Now, User }
import ../share/supply { Source, Supply }
import ../share/weekly { Weekly }
import ../share/weeks
import ../share/weeks { Week }
import ./access
import ./account
import ./book { Offer, Plan, Profile }
import ./calendar
import ./history
import ./history { Happening }
import ./names
import ./state { State }

pub data CropName { key id: Text, name: Text, need: Weekly, is_sample: Bool }

pub fn CropName.is_over(self, now: Moment) -> Bool {
  @need.since(calendar.this_week(now)).is_empty()
}

pub fn by_name(db: State, user: User) -> List<CropName> {
  access.crops(db, user)
    .map((id, crop) => CropName {
      id,
      name: crop.plan.name,
      need: crop.plan.need,
      is_sample: crop.is_sample,
    })
    .sorted_by(crop => (unicode.name_key(crop.name), crop.need.weeks()))
}

export query get(user: User, db: State, now: Now, id: Text) -> Supply {
  supply_of(db, user, now, id)
}

export query story(user: User, db: State, id: Text) -> List<Happening> {
  history.newest_first(db, user, id, _ => true)
}

// What has changed the crop's supply since it had this revision.
export query changes_since(user: User, db: State, id: Text, revision: Int) -> List<Happening> {
  history.newest_first(db, user, id, entry => entry.revision is some(made) and made > revision)
}

pub fn supply_of(db: State, user: User, now: Moment, id: Str) -> Supply {
  // The figures and the revision are the saved crop's.
  claim if succeeds {
    db.crops.row(id) is some(crop)
      and identical(result.need, crop.plan.need)
      and result.revision == crop.revision
      and result.this_week == calendar.this_week(now)
  }

  // Each of its offers is a source, and nothing else is.
  claim if succeeds {
    every source in result.sources {
      db.offers.row((id, source.grower_id)) is some(offer)
        and is_source_of(source, offer, result.this_week)
    }
  }

  claim if succeeds {
    every grower_id: Text {
      result.sources.count(source => source.grower_id == grower_id)
        == if db.offers.row((id, grower_id)) is none { 0 } else { 1 }
    }
  }

  (crop, this_week) = (access.crop(db, user, id), calendar.this_week(now))
  offers = access.offers_for_crop(db, user, id)
  namesakes = count_names(db, user, offers.keys())
  var sources = offers.map((grower_id, offer) => {
    grower = access.grower(db, user, grower_id)
    title = grower_title(grower.profile, namesakes)
    source_of(
      offer,
      this_week,
      grower_id,
      title,
      grower.is_sample,
      account.name_of(db, offer.buyer_id),
    )
  })

  // This keeps the proof that no offer is counted twice quick.
  prove every grower_id: Text {
    sources.count(source => source.grower_id == grower_id)
      == if offers.has(grower_id) { 1 } else { 0 }
  }

  sources.sort_by(source => unicode.name_key(source.grower))
  Supply {
    crop_id: id,
    name: title_of(db, crop.plan),
    crate: crop.plan.crate,
    is_sample: crop.is_sample,
    revision: crop.revision,
    this_week,
    need: crop.plan.need,
    sources,
  }
}

fn source_of(
  offer: Offer,
  this_week: Week,
  grower_id: Str,
  grower: Str,
  is_sample: Bool,
  buyer: Str,
) -> Source {
  claim result.grower_id == grower_id and is_source_of(result, offer, this_week)

  Source {
    grower_id,
    grower,
    is_sample,
    stage: offer.stage,
    buyer,
    follow_up: offer.follow_up,
    price: offer.terms.price,
    offered: offer.terms.crates.since(this_week),
    agreed: offer.agreed,
  }
}

spec fn is_source_of(source: Source, offer: Offer, this_week: Week) -> Bool {
  source.stage == offer.stage
    and source.price == offer.terms.price
    and identical(source.agreed, offer.agreed)
    and every week: Week {
      source.offered.at(week) == if week < this_week { 0 } else { offer.terms.crates.at(week) }
    }
}

// How many of these growers have each name, by its key.
fn count_names(db: State, user: User, grower_ids: [Text]) -> Map<Text, Int> {
  var counts = Map<Text, Int>()
  for id in grower_ids {
    counts.get_or_insert(names.grower_key_of(access.grower(db, user, id).profile.name), 0) += 1
  }

  counts
}

// Growers who share a name go by their towns too, so that nobody signs the wrong one.
fn grower_title(grower: Profile, namesakes: Map<Text, Int>) -> Text {
  if namesakes.get(names.grower_key_of(grower.name)) == 1 or grower.town.is_blank() {
    return grower.name
  }

  "{grower.name} ({grower.town})"
}

// If the book has several seasons of a crop, each goes by its first day, so that nobody signs for
// the wrong one.
pub fn title_of(db: State, plan: Plan) -> Text {
  if db.crops.count_by(it => it.name, names.key_of(plan.name)) <= 1 { return plan.name }
  start = weeks.monday(plan.need.weeks().first() else return plan.name)
  "{plan.name} ({weeks.day_label(start)} {start.year})"
}
