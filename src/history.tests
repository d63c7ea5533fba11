import calls { Edit, Seen }
import test_tabs { BrowserTab, css }
import server/backend
import server/saved_state
import server/scenarios { TestClient, kill, start, wait }
import ../share/weekly { Weekly }
import ./account { joined, signed_in }
import ./book { Crop, Grower, Plan, Profile }
import ./books { ThreeFarms }
import ./crops
import ./growers
import ./helpers {
  add_crop, add_grower, add_offer, crop_named, end_now, grower_named, look_again, play_doubled_book,
  play_mixed_book, price_field, rename, rename_grower, seen_offer, sign_now, week_field,
}
import ./main { play }
import ./offers { TermsForm }
import ./people { invited }
import ./sample

fn story(reader: TestClient, crop: Str) -> List<Text> {
  reader.send(Server.crops.story(crop)).map(it => "{it.author} {it.event.name} {it.grower}".trim())
}

test "new names don't change what the history already says" with scenarios {
  play(() => {
    (manager, bea) = (signed_in("admin"), joined("bea"))
    crop = add_crop(manager, "Leeks", 10, [50])
    grower = add_offer(bea, crop, "Bel Air", 10, [7])
    sign_now(manager, crop, grower)
    rename(bea, "Béatrice")
    rename_grower(bea, grower, "Other farm")
    expect story(manager, crop) == [
      "Béatrice grower_renamed Other farm",
      "Béatrice author_renamed",
      "Manager signed_out_of Bel Air",
      "bea offered Bel Air",
      "Manager planned",
    ]
  })
}

test "the history still names a grower who has been removed" with scenarios {
  play(() => {
    (bea, crop) = (joined("bea"), add_crop(signed_in("admin"), "Leeks", 10, [50]))
    grower = add_offer(bea, crop, "Bel Air", 10, [7])
    bea.send(Server.offers.remove(seen_offer(bea, crop, grower)))
    bea.send(Server.growers.remove(grower, Seen.of(Profile { name: "Bel Air" })))
    expect story(bea, crop) == ["bea removed Bel Air", "bea offered Bel Air", "Manager planned"]
  })
}

test "each entry shows the role that its author had then" with scenarios, test_tabs {
  play(() => {
    (manager, (bea, bea_id)) = (signed_in("admin"), invited("bea"))
    crop = add_crop(manager, "Leeks", 10, [50])
    grower = add_offer(bea, crop, "Bel Air", 10, [7])
    manager.send(Server.people.set_role(bea_id, :manager))
    sign_now(signed_in("bea"), crop, grower)
    tab = manager.open_tab("/crops/{crop}/offers/{grower}")
    expect tab.texts(css(".timeline .role")) == ["as a manager,", "as a buyer,"]
  })
}

test "a new name is recorded on just the crops that it touches" with scenarios, test_tabs {
  play(() => {
    (manager, bea) = (signed_in("admin"), joined("bea"))
    ids = ["Leeks", "Kale", "Chard"].map(name => add_crop(manager, name, 10, [50]))
    grower = add_offer(bea, ids[0], "Bel Air", 10, [7])
    manager.send(Server.offers.add(ids[1], grower, TermsForm {}))
    for _ in 0..2 {  // The second time changes nothing.
      rename(bea, "Béatrice")
      rename_grower(manager, grower, "Other farm")
    }

    expect ids.map(id => story(bea, id).size) == [4, 3, 1]
    expect bea.open_tab("/crops/{ids[0]}?part=history").texts(css(".what"))[..2]
      == ["Manager renamed Bel Air to Other farm.", "Béatrice changed their name from bea."]
  })
}

// ## Prices

// Records 40 crates at €17.50 in week 10. Returns the buyer's tab, which is on the offer's screen.
fn record_priced_offer(buyer: TestClient, crop: Str) -> BrowserTab {
  martin = add_grower(buyer, "Ferme Martin")
  tab = buyer.open_tab("/crops/{crop}/new-offer?grower={martin}")
  tab.type(price_field, "17.50")
  tab.type(week_field(10), "40")
  tab.click("Add the offer")
  tab
}

fn retype_offer(tab: BrowserTab, price: Str, week_10: Str, week_11: Str = "") {
  tab.click("Change the offer")
  tab.type(price_field, price)
  tab.type(week_field(10), week_10)
  tab.type(week_field(11), week_11)
  tab.click("Save")
}

test "the second look gives a new price, and the history keeps each one" with scenarios, test_tabs {
  play(() => {
    (manager, ann) = (signed_in("admin"), joined("ann"))
    crop = add_crop(manager, "Kale", 10, [50, 50])
    hers = record_priced_offer(ann, crop)
    signing = manager.open_tab("{hers.address()}/sign")
    retype_offer(hers, "27.50", "40")
    wait(3s)
    repriced = "ann changed the price of the offer from Ferme Martin, from €17.50 to €27.50."
    expect signing.is_disabled("Sign the agreement") and signing.texts(css(".what")) == [repriced]
    signing.click(look_again)
    wait(1s)
    signing.click("Sign the agreement")
    end_now(manager, crop, grower_named(manager, "Ferme Martin"))
    wait(3s)
    retype_offer(hers, "", "30")

    kill()
    start([])
    expect manager.open_tab("/crops/{crop}?part=history").texts(css(".what"))[..5] == [
      "ann changed the offer from Ferme Martin to 30 crates (it was 40), and changed its price from €27.50 to no price.",
      "Manager ended the agreement with Ferme Martin, with 40 crates to go.",
      "Manager signed Ferme Martin for 40 crates of 40 offered at €27.50 a crate, which cut the shortage by 40.",
      repriced,
      "ann recorded an offer of 40 crates from Ferme Martin at €17.50 a crate.",
    ]
  })
}

test "a changed offer's entry tells of just what changed" with scenarios, test_tabs {
  play(() => {
    tab = record_priced_offer(joined("ann"), add_crop(signed_in("admin"), "Kale", 10, [50, 50]))
    retype_offer(tab, "17.50", "50")
    retype_offer(tab, "17.50", "45", week_11: "5")
    retype_offer(tab, "", "", week_11: "50")
    retype_offer(tab, "0", "", week_11: "50")
    expect tab.texts(css(".what"))[..4].reversed() == [
      "ann changed the offer from Ferme Martin to 50 crates (it was 40).",
      "ann changed the offer from Ferme Martin, keeping its total of 50 crates.",
      "ann changed the weeks of the offer from Ferme Martin, keeping its total of 50 crates, and changed its price from €17.50 to no price.",
      "ann changed the price of the offer from Ferme Martin, from no price to €0.00.",
    ]
  })
}

test "entries that were saved without prices aren't given any" with scenarios, test_tabs {
  play_mixed_book(() => {
    manager = signed_in("admin")
    (berries, martin) = (crop_named(manager, "Strawberries"), grower_named(manager, "Ferme Martin"))
    expect manager.open_tab("/crops/{berries}/offers/{martin}").texts(css(".what")) == [
      "Manager signed Ferme Martin for 40 crates, which cut the shortage by 27.",
      "Manager changed the offer from Ferme Martin, keeping its total of 40 crates.",
      "Manager recorded an offer of 40 crates from Ferme Martin.",
    ]
  })
}

// ## A crop's name, and what a crate holds

fn retype_plan(tab: BrowserTab, fields: [(Str, Str)]) {
  tab.click("Change the need")
  for (label, text) in fields { tab.type(label, text) }
  tab.click("Save")
}

test "the second look and the history give a crop's old and new name and crate"
    with scenarios, test_tabs {
  play(() => {
    manager = signed_in("admin")
    ThreeFarms { crop, dubois, .. } = ThreeFarms.listed(manager)
    signing = manager.open_tab("/crops/{crop}/offers/{dubois}/sign")
    theirs = invited("bo", :manager).0.open_tab("/crops/{crop}")
    retype_plan(theirs, [("A crate holds", "1 kg")])
    wait(3s)
    repacked = "bo changed what a crate holds from “8 punnets of 250 g” to “1 kg”."
    expect signing.is_disabled("Sign the agreement") and signing.texts(css(".what")) == [repacked]

    retype_plan(theirs, [("Crop", "Gariguettes"), (week_field(14), "50")])
    wait(3s)
    renamed = "bo renamed the crop from “Strawberries” to “Gariguettes”, and changed the plan to 450 crates (it was 500)."
    expect signing.texts(css(".what")) == [renamed, repacked]

    retype_plan(theirs, [("Crop", "Leeks")])
    kill()
    start([])
    expect manager.open_tab("/crops/{crop}?part=history").texts(css(".what"))[..3]
      == ["bo renamed the crop from “Gariguettes” to “Leeks”.", renamed, repacked]
  })
}

test "a changed plan's entry tells of just what changed" with scenarios, test_tabs {
  play(() => {
    manager = signed_in("admin")
    crop = add_crop(manager, "Kale", 10, [50, 50])
    tab = manager.open_tab("/crops/{crop}")
    (week_10, week_11) = (week_field(10), week_field(11))
    retype_plan(tab, [(week_10, "60")])
    retype_plan(tab, [
      ("Crop", "KALE"),
      ("A crate holds", "5 kg"),
      (week_10, "50"),
      (week_11, "60"),
    ])
    retype_plan(tab, [("A crate holds", "")])
    tab.visit("/crops/{crop}?part=history")
    expect tab.texts(css(".what"))[..3].reversed() == [
      "Manager changed the plan to 110 crates (it was 100).",
      "Manager renamed the crop from “Kale” to “KALE”, and changed what a crate holds from unspecified to “5 kg”, and changed the plan, keeping its total of 110 crates.",
      "Manager changed what a crate holds from “5 kg” to unspecified.",
    ]
  })
}

test "a changed plan that was saved without names reads as it did" with scenarios, test_tabs {
  play_doubled_book(() => {
    manager = signed_in("admin")
    tab = manager.open_tab("/crops/{crop_named(manager, "Strawberries")}?part=history")
    expect tab.texts(css(".what"))[0]
      == "Manager changed the plan, keeping its total of 500 crates."
  })
}

// ## What the first release saved

// Bea has written about a grower, with no byline, and Bo has her name too.
fn older_book() -> State {
  var db = State {}
  for id in ["bea", "bo"] { db.names.insert(id, "Bea") }
  db.growers.insert("farm", Private("bea", Grower { profile: Profile { name: "Bel Air" } }))
  db.crops.insert("leeks", Crop { plan: Plan { name: "Leeks", crate: "", need: Weekly {} } })
  entry = Entry { event: :removed, at: Moment.epoch(), grower_id: "farm", revision: 1 }
  db.history.insert(("leeks", ""), Private("bea", entry))
  db
}

test "an entry that has no byline keeps its names too" {
  var db = older_book(), tx = saved_state.fake_tx("bea", Moment.epoch())
  (bea, renamings) = (backend.fake_user("bea"), each(0..3))
  var profile = Profile { name: "Bel Air" }
  for i in 0..renamings {
    _ = account.rename(bea, edit db, edit tx, Edit.of(account.my_name(bea, db), "Bea {i}"))
    change = Edit.of(profile, Profile { name: "Farm {i}" })
    profile = growers.update(bea, edit db, edit tx, "farm", change)
  }

  if each(false, true) { growers.remove(bea, edit db, "farm", Seen.of(profile)) }
  expect newest_first(db, bea, "leeks", _ => true).last() is some(oldest)
    and oldest.author == "Bea"
    and oldest.grower == "Bel Air"
    and oldest.is_by_manager is none
}

test "of two people who had one name, the second to write has to change it" {
  var db = older_book()
  var hers = saved_state.fake_tx("bea", Moment.epoch())
  var his = saved_state.fake_tx("bo", Moment.epoch() + 1s)  // Fakes made at one time share ids.
  (bea, bo) = (backend.fake_user("bea"), backend.fake_user("bo"))
  record(bea, edit db, edit hers, "leeks", "farm", :taken_over)
  expect record(bo, edit db, edit his, "leeks", "farm", :taken_over) fails e
    and e.message.contains("First change yours")
  _ = account.rename(bo, edit db, edit his, Edit.of("Bea", "Bo"))
  record(bo, edit db, edit his, "leeks", "farm", :taken_over)
  expect newest_first(db, bo, "leeks", _ => true).map(it => it.author).sorted()
    == ["Bea", "Bea", "Bo"]
}

test "of two people who had one name, the one who gives it up leaves it to the other" {
  var db = older_book()
  var hers = saved_state.fake_tx("bea", Moment.epoch())
  var his = saved_state.fake_tx("bo", Moment.epoch() + 1s)
  _ = account.rename(backend.fake_user("bo"), edit db, edit his, Edit.of("Bea", "Bo"))
  expect record(backend.fake_user("bea"), edit db, edit hers, "leeks", "farm", :taken_over) succeeds
}

test "in any order, a shared name goes to the first who writes under it" (
  steps: [(Bool, Bool); 5],
) {
  var db = older_book(), first_writer: Text? = none
  for i, (is_bo, is_renaming) in steps {
    id: Text = if is_bo { "bo" } else { "bea" }
    user = backend.fake_user(id)
    var tx = saved_state.fake_tx(id, Moment.epoch() + 1s * i)
    name = account.my_name(user, db)
    if is_renaming {
      _ = account.rename(user, edit db, edit tx, Edit.of(name, "Only {id}"))
    } else if name == "Bea" and first_writer is some(writer) and writer != id {
      expect record(user, edit db, edit tx, "leeks", "farm", :taken_over) fails _
    } else {
      expect record(user, edit db, edit tx, "leeks", "farm", :taken_over) succeeds
      if name == "Bea" { first_writer = id }
    }
  }
}

test "an entry that has no byline keeps a sample grower's name once the sample is cleared" {
  var db = older_book()
  grower = Grower { profile: Profile { name: "Bel Air" }, is_sample: true }
  db.growers.put("farm", Private("bea", grower))
  bea = backend.fake_user("bea")
  before = copy db
  sample.remove_unused_growers(bea, edit db)
  expect rules.lost_names_are_kept(before, db)
  expect newest_first(db, bea, "leeks", _ => true).map(it => it.grower) == ["Bel Air"]
}
