// All that's known about one offer, for its screen.
import time
import server/backend { Now, User }
import ../share/prices { Price }
import ../share/stages { Stage }
import ../share/weekly { Weekly }
import ./access
import ./account
import ./book { Profile }
import ./calendar
import ./history
import ./history { Happening }
import ./offers { OfferSeen }
import ./state { State }

pub data Dossier {
  seen: OfferSeen,
  grower: Profile,
  stage: Stage,
  offered: Weekly,  // This has only the remaining weeks.
  price: Price?,
  buyer: Text,
  is_mine: Bool,
  follow_up: time.Date?,
  today: time.Date,
  is_removable: Bool,
  history: List<Happening>,
}

export query get(user: User, db: State, now: Now, crop_id: Text, grower_id: Text) -> Dossier {
  offer = access.offer(db, user, crop_id, grower_id)
  Dossier {
    seen: OfferSeen { crop_id, grower_id, version: offer.version },
    grower: access.grower(db, user, grower_id).profile,
    stage: offer.stage,
    offered: offer.terms.crates.since(calendar.this_week(now)),
    price: offer.terms.price,
    buyer: account.name_of(db, offer.buyer_id),
    is_mine: offer.buyer_id == user.id,
    follow_up: offer.follow_up,
    today: calendar.today(now),
    is_removable: offer.is_removable(),
    history: history.newest_first(db, user, crop_id, entry => entry.grower_id == grower_id),
  }
}
