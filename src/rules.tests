// Compares the server with a plain model of one crop's season, which shares none of its code.
import calls { Seen }
import server/scenarios { TestClient, wait }
import ../share/ranking
import ../share/weekly { Crates }
import ./account { signed_in }
import ./agreements
import ./approaches
import ./crops
import ./helpers { add_crop, add_offer, change_offer, seen_offer }
import ./main { play }

type Few = Int where 0 <= it <= 6
type Which = Int where 0 <= it <= 1

type Step =
  | open_screen
  | next_week
  | offer(Which, [Few; 4])
  | sign(Which)
  | look_and_sign(Which)
  | end(Which)
  | refuse(Which)
  | reopen(Which)

type Standing = open | signed | refused

data ModelOffer { offered: [Int; 4], agreed: [Int; 4] = [0; 4], standing: Standing = :open }

// `week` counts from week 9, and `is_stale` says that the supply has changed under the screen.
data Model { offers: [ModelOffer; 2], week: Int = 0, is_stale: Bool = false }

const model_need = 5

// Returns whether the server should accept the step.
fn Model.apply(edit self, step: Step) -> Bool {
  if step is :open_screen | :look_and_sign(_) { @is_stale = false }
  before = copy @offers
  match step {
    :open_screen => {}
    :next_week => @week = min(4, @week + 1)
    :offer(i, crates) => {
      if @offers[i].standing is not :open { return false }
      for week in @week..4 { @offers[i].offered[week] = crates[week] }
    }
    :sign(i) | :look_and_sign(i) => {
      is_empty = @offers[i].offered[@week..].sum() == 0
      if @is_stale or is_empty or @offers[i].standing is not :open { return false }
      for week in @week..4 { @offers[i].agreed[week] = @offers[i].offered[week] }
      @offers[i].standing = :signed
    }
    :end(i) => {
      if @offers[i].standing is not :signed { return false }
      for week in @week..4 { @offers[i].agreed[week] = 0 }
      @offers[i].standing = :open
    }
    :refuse(i) => {
      if @offers[i].standing is not :open { return false }
      @offers[i].standing = :refused
    }
    :reopen(i) => {
      if @offers[i].standing is not :refused { return false }
      @offers[i].standing = :open
    }
  }

  if @offers != before { @is_stale = true }
  true
}

fn Model.signed(self) -> List<Int> {
  List.filled_by(4, week => @offers.sum(offer => offer.agreed[week]))
}

// Counts the crates one at a time, highest first.
fn Model.credits(self) -> List<Int> {
  var credits = List<Int>()
  for offer in @offers {
    if offer.standing is not :open { continue }
    var credit = 0
    for week in @week..4 {
      for crate in 1..=offer.offered[week] {
        if @signed()[week] + crate <= model_need { credit += 1 }
      }
    }

    credits.push(credit)
  }

  credits.sorted().reversed()
}

fn send_step(manager: TestClient, crop: Str, ids: [Text], revision: Int, step: Step) {
  match step {
    :open_screen | :next_week => {}
    :offer(i, crates) => change_offer(manager, crop, ids[i], 9, crates.map(count => Crates(count)))
    :sign(i) | :look_and_sign(i) =>
      manager.send(Server.agreements.sign(crop, ids[i], Seen.of(revision)))
    :end(i) => manager.send(Server.agreements.end(seen_offer(manager, crop, ids[i]), "Frost."))
    :refuse(i) => manager.send(Server.approaches.refuse(seen_offer(manager, crop, ids[i]), "No."))
    :reopen(i) => manager.send(Server.approaches.reopen(seen_offer(manager, crop, ids[i])))
  }
}

test "the server agrees with the model after any steps" (steps: [Step; 12]) with scenarios {
  set_time_limit(5m)
  play(() => {
    var manager = signed_in("admin")
    crop = add_crop(manager, "Leeks", 9, [model_need; 4])
    ids = ["A", "B"].map(name => add_offer(manager, crop, name, 9, [3, 3, 3, 3]))
    var model = Model { offers: [ModelOffer { offered: [3; 4] }, ModelOffer { offered: [3; 4] }] }
    var revision = manager.send(Server.crops.get(crop)).revision
    for step in steps {
      if step is :open_screen | :look_and_sign(_) {
        revision = manager.send(Server.crops.get(crop)).revision
      }

      if step is :next_week and model.week < 4 {
        wait(168h)
        manager = signed_in("admin")
      }

      if model.apply(step) {
        send_step(manager, crop, ids, revision, step)
      } else {
        expect send_step(manager, crop, ids, revision, step) fails e and e.kind is :invalid
      }

      supply = manager.send(Server.crops.get(crop))
      expect supply.outlook().balances.map(balance => Int(balance.signed)) == model.signed()
      expect ranking.rank(supply.outlook(), supply.prospects()).map(it => it.credit)
        == model.credits()
    }
  })
}
