import server/access_test { Customer }
import server/scenarios { TestClient, anonymous, checkpoint, consistently }
import server/two_worlds
import ./account { joined, signed_in }
import ./agreements
import ./approaches
import ./book { Profile }
import ./dossiers
import ./growers
import ./helpers {
  add_crop, add_offer, amend_now, change_offer, end_now, move_now, seen_offer, sign_now,
}
import ./main { play }
import ./offers
import ./people { invited }
import ./reset
import ./sample

// The team shares the whole book. So this fails if a buyer can use what's only for managers, or if
// someone who is signed out or has left can use anything. It finds each export by itself.
test "each route is only for those who may use it" with scenarios {
  set_time_limit(5m)
  access_test.run(play, set_up_users, [:shared("/*")])
}

// The test above lets a `:shared` route send anything. This one plays a scene twice, changing only
// a secret, and fails if any route then sends an outsider something different.
test "only a manager can tell what a buyer's email address is" with scenarios {
  set_time_limit(5m)
  two_worlds.run(play, worlds => {
    (admin, (bo, _)) = (signed_in("admin"), invited("bo"))
    _ = worlds.secretly_either(
      owner: admin,
      outsiders: [bo, anonymous()],
      () => admin.post_call(Server.people.invite("Ann", "ann@example.com", :buyer)),
      () => admin.post_call(Server.people.invite("Ann", "amy@example.com", :buyer)),
    )

    expect add_crop(bo, "Leeks", 10, [5]) fails e and e.kind is :forbidden
    expect bo.send(Server.sample.load()) fails e and e.kind is :forbidden

    // The test can't make up a typed price, or the version that a decision needs.
    crop = add_crop(admin, "Leeks", 10, [5])
    grower = add_offer(bo, crop, "Bel Air", 10, [1])
    change_offer(bo, crop, grower, 10, [2])
    move_now(bo, crop, grower, 1)
    bo.send(Server.approaches.refuse(seen_offer(bo, crop, grower), "No."))
    bo.send(Server.approaches.reopen(seen_offer(bo, crop, grower)))
    expect sign_now(bo, crop, grower) fails e and e.kind is :forbidden
    expect amend_now(bo, crop, grower, 10, [1]) fails e and e.kind is :forbidden
    expect end_now(bo, crop, grower) fails e and e.kind is :forbidden

    // There are too many pairs of ids for the test to try them all.
    for outsider in [bo, anonymous()] {
      _ = outsider.post_call(Server.offers.form(crop, grower))
      _ = outsider.post_call(Server.dossiers.get(crop, grower))
      _ = outsider.post_call(Server.agreements.review(crop, grower))
    }
  })
}

test "a visitor can't tell which growers are in the book" with scenarios {
  set_time_limit(5m)
  two_worlds.run(play, worlds => {
    (manager, _) = invited("bo", :manager)
    grower = Profile { name: "Bel Air", phone: "06 39 98 00 01" }
    _ = worlds.secretly(
      owner: manager,
      outsiders: [anonymous()],
      () => manager.post_call(Server.growers.add(grower)),
    )
  })
}

// The other tests of joining follow `anyone_may_join`, so they'd pass if it were turned on.
test "nobody gets an account without an invitation" with scenarios {
  play(() => {
    since = checkpoint()
    joining = Server.account.join("Eve", "eve@example.com", "a-password", none)
    expect anonymous().send(joining) fails e and e.message == "You need an invitation to join."
    anonymous().send(Server.reset.send_link("eve@example.com"))
    _ = joined("ann")
    expect consistently(20s, () => since.outgoing_calls("MAIL eve@example.com").is_empty())
    expect signed_in("admin").send(Server.people.list()).map(it => it.name).sorted()
      == ["Manager", "ann"]
  })
}

// These list what may be used after `except`, so that a route that's added later is refused too.
const closed_to_buyers = """
  /_calls/* except /_calls/session /_calls/sign_out /_calls/account/* /_calls/reset/*
  /_calls/growers/* /_calls/offers/* /_calls/approaches/* /_calls/dossiers/* /_calls/crops/*
  /_calls/overview/*
  """

const closed_to_outsiders = """
  /_calls/* except /_calls/session /_calls/sign_out /_calls/account/join /_calls/account/sign_in
  /_calls/reset/*
  """

// This is called for each of two buyers, on one server. If the test can't make an export work, it
// prints a line to add here, and a release waits for that.
fn set_up_users(name: Str) -> Customer {
  (buyer, signed_out, manager) = (joined(name), joined("old-{name}"), signed_in("admin"))
  expect signed_out.post("/_calls/sign_out", "").status() == 204
  (leaver, leaver_id) = invited("left-{name}", :manager)
  manager.send(Server.people.set_disabled(leaver_id, true))
  add_offers(manager, buyer, name)
  Customer {
    people: [copy buyer],
    staff: [manager],
    staff_only: ["/_calls/people/*"],
    refused: [
      (buyer, closed_to_buyers),
      (signed_out, closed_to_outsiders),
      (leaver, closed_to_outsiders),
    ],
  }
}

// Leaves one offer open, one signed and one refused.
fn add_offers(manager: TestClient, buyer: TestClient, name: Str) {
  crop = add_crop(manager, "Leeks for {name}", 9, [5, 5])
  _ = add_offer(buyer, crop, "Open {name}", 9, [2, 3])
  sign_now(manager, crop, add_offer(buyer, crop, "Signed {name}", 9, [4]))
  refuser = add_offer(buyer, crop, "Refused {name}", 10, [1])
  buyer.send(Server.approaches.refuse(seen_offer(buyer, crop, refuser), "No, says {name}."))
}
