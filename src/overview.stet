// Every crop at once, for the first screen and the list of approaches.
import time
import server/backend { Now, User }
import ../share/supply { Supply }
import ./access
import ./calendar
import ./crops
import ./crops { CropName }
import ./names
import ./state { State }

// `current` has the crops whose seasons aren't over, and `past` has the rest. Both go by name.
// `later` has the ids of those in `current` that follow another season of their crop there.
pub data Overview {
  today: time.Date,
  current: List<Supply>,
  later: List<Text>,
  past: List<CropName>,
  is_blank: Bool,
  has_sample: Bool,
}

export query get(user: User, db: State, now: Now) -> Overview {
  all = crops.by_name(db, user)
  current = all.filter(it => not it.is_over(now))
  Overview {
    today: calendar.today(now),
    current: current.map(it => crops.supply_of(db, user, now, it.id)),
    later: later_seasons(current),
    past: all.filter(it => it.is_over(now)),
    is_blank: db.is_blank(),
    has_sample: access.crops(db, user).any((_, crop) => crop.is_sample)
      or access.growers(db, user).any((_, grower) => grower.is_sample),
  }
}

fn later_seasons(seasons: [CropName]) -> List<Text> {
  var seen = Set<Text>(), later = List<Text>()
  for season in seasons.sorted_by(it => it.need.weeks()) {
    if not seen.add(names.key_of(season.name)) { later.push(season.id) }
  }

  later
}
