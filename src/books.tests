// The books that scenes start from. Each is a season of strawberries, and is made in week 9.
import server/scenarios { TestClient }
import ../share/prices { Price }
import ./approaches
import ./crops
import ./helpers {
  add_crop, add_grower, add_offer, change_offer, record_offer, seen_offer, sign_now, sign_part,
  typed, week,
}
import ./plans { PlanForm }

// ## For charts and rankings

// Weeks 9 to 12 each need 100 crates, and the signed supply is 20, 130, 70 and 0. Returns the
// crop's id.
pub fn add_half_signed_crop(manager: TestClient) -> Text {
  crop = add_crop(manager, "Strawberries", 9, [100; 4])
  sign_now(manager, crop, add_offer(manager, crop, "Bel Air", 9, [20, 100, 30]))
  sign_now(manager, crop, add_offer(manager, crop, "Goulaine", 10, [30, 40]))
  crop
}

// ## For signing part of an offer, and amending

// Weeks 10 to 13 each need 100 crates. Ferme Martin offers 150, 150 and 60 from week 10, at €17.50,
// and Ferme Dubois offers 30, 50 and 70 from week 11, with no price.
pub data TwoFarms { crop: Text, martin: Text, dubois: Text }

pub fn TwoFarms.offering(manager: TestClient) -> TwoFarms {
  crop = add_crop(manager, "Strawberries", 10, [100; 4])
  martin = add_offer(manager, crop, "Ferme Martin", 10, [150, 150, 60], price: 17.50)
  TwoFarms { dubois: add_offer(manager, crop, "Ferme Dubois", 11, [30, 50, 70]), crop, martin }
}

// Martin is then signed for 100, 80 and 60.
pub fn TwoFarms.part_signed(manager: TestClient) -> TwoFarms {
  farms = TwoFarms.offering(manager)
  sign_part(manager, farms.crop, farms.martin, 10, [100, 80, 60])
  farms
}

// Martin then offers 45 in week 13 too.
pub fn TwoFarms.with_late_harvest(manager: TestClient) -> TwoFarms {
  farms = TwoFarms.part_signed(manager)
  change_offer(manager, farms.crop, farms.martin, 10, [150, 150, 60, 45])
  farms
}

// A grower's offered and agreed crates in weeks 10 to 13.
pub fn TwoFarms.crates(self, reader: TestClient, grower: Str) -> (List<Int>, List<Int>) {
  source = reader.send(Server.crops.get(@crop)).source(grower) else panic("they have an offer")
  (
    List.filled_by(4, i => Int(source.offered.at(week(10 + i)))),
    List.filled_by(4, i => Int(source.agreed.at(week(10 + i)))),
  )
}

// ## For forms, second looks and moved harvests

// Weeks 10 to 14 each need 100 crates. Ferme Dubois offers 80 in week 10 and 60 in week 12, at
// `price`, and Ferme Alpha and Ferme Beta have no offers.
pub data ThreeFarms { crop: Text, dubois: Text, alpha: Text, beta: Text }

pub fn ThreeFarms.listed(manager: TestClient, price: Price? = none) -> ThreeFarms {
  plan = PlanForm { name: "Strawberries", crate: "8 punnets of 250 g", need: typed(10, [100; 5]) }
  crop = manager.send(Server.plans.add(plan))
  ThreeFarms {
    dubois: add_offer(manager, crop, "Ferme Dubois", 10, [80, 0, 60], price: price),
    alpha: add_grower(manager, "Ferme Alpha"),
    beta: add_grower(manager, "Ferme Beta"),
    crop,
  }
}

// Alpha is then signed for all of weeks 10 and 11, Dubois is being negotiated at €20, and Beta
// offers 90 in week 14.
pub fn ThreeFarms.under_way(manager: TestClient) -> ThreeFarms {
  ThreeFarms { crop, dubois, alpha, beta } = ThreeFarms.listed(manager, price: 20)
  record_offer(manager, crop, alpha, 10, [100, 100])
  sign_now(manager, crop, alpha)
  manager.send(Server.approaches.set_stage(seen_offer(manager, crop, dubois), :negotiating))
  record_offer(manager, crop, beta, 14, [90])
  ThreeFarms { crop, dubois, alpha, beta }
}
