// Each crop's need and supply, for everyone to read.
import unicode
import server/backend { Now, User }
import ../share/supply { Source, Supply }
import ../share/weekly { Weekly }
import ../share/weeks
import ./access
import ./account
import ./book { Plan }
import ./calendar
import ./history
import ./history { Happening }
import ./state { State }

pub data CropName { key id: Text, name: Text, need: Weekly }

pub fn CropName.is_over(self, now: Moment) -> Bool {
  @need.since(calendar.this_week(now)).is_empty()
}

pub fn by_name(db: State, user: User) -> List<CropName> {
  access.crops(db, user)
    .map((id, crop) => CropName { id, name: crop.plan.name, need: crop.plan.need })
    .sorted_by(crop => (unicode.name_key(crop.name), crop.need.weeks()))
}

export query get(user: User, db: State, now: Now, id: Text) -> Supply {
  supply_of(db, user, now, id)
}

export query story(user: User, db: State, id: Text) -> List<Happening> {
  history.newest_first(db, user, id, _ => true)
}

// What has changed the crop's supply since it had this revision.
export query changes_since(user: User, db: State, id: Text, revision: Int) -> List<Happening> {
  history.newest_first(db, user, id, entry => entry.revision is some(made) and made > revision)
}

pub fn supply_of(db: State, user: User, now: Moment, id: Str) -> Supply {
  (crop, this_week) = (access.crop(db, user, id), calendar.this_week(now))
  var sources = access.offers_for_crop(db, user, id).map((grower_id, offer) => {
    grower = access.grower(db, user, grower_id).profile
    Source {
      grower_id,
      grower: grower.name,
      town: grower.town,
      stage: offer.stage,
      buyer: account.name_of(db, offer.buyer_id),
      follow_up: offer.follow_up,
      price: offer.terms.price,
      offered: offer.terms.crates.since(this_week),
      agreed: offer.agreed,
    }
  })

  sources.sort_by(source => unicode.name_key(source.grower))
  Supply {
    crop_id: id,
    name: title_of(db, crop.plan),
    crate: crop.plan.crate,
    revision: crop.revision,
    this_week,
    need: crop.plan.need,
    sources,
  }
}

// If the book has several seasons of a crop, each goes by its first month, so that nobody signs for
// the wrong one.
fn title_of(db: State, plan: Plan) -> Text {
  if db.crops.count_by(it => it.name, unicode.name_key(plan.name)) <= 1 { return plan.name }
  start = weeks.monday(plan.need.weeks().first() else return plan.name)
  "{plan.name} ({weeks.month_label(start)} {start.year})"
}
