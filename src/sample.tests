import calls { Edit, Seen }
import tasks
import test_tabs { BrowserTab, css }
import server/scenarios { TestClient, kill, move_clock, start, wait }
import ../share/cells
import ./account { joined, signed_in }
import ./agreements
import ./approaches
import ./book { Profile }
import ./growers
import ./helpers { add_grower, crop_named, end_now, grower_named, play_mixed_book, rename_grower }
import ./main { play }
import ./model
import ./offers { TermsForm }
import ./overview
import ./plans { PlanForm }

test "only a manager loads the sample, and only into an empty book" with scenarios {
  play(() => {
    (manager, ann) = (signed_in("admin"), joined("ann"))
    expect ann.send(Server.sample.load()) fails e and e.kind is :forbidden
    manager.send(Server.sample.load())
    expect manager.send(Server.sample.load()) fails e and e.message.contains("an empty book")
    expect ann.send(Server.sample.clear()) fails e and e.kind is :forbidden
    expect ann.send(Server.growers.list()).size == 10
  })
}

test "clearing the sample keeps real crops, and real growers" with scenarios {
  play(() => {
    manager = signed_in("admin")
    manager.send(Server.sample.load())
    kale = helpers.add_crop(manager, "Kale", 10, [5])
    offering = helpers.add_offer(manager, kale, "Offering", 10, [])
    _ = add_grower(manager, "Real")
    manager.send(Server.sample.clear())
    expect manager.send(Server.growers.list()).map(it => it.name).sorted() == ["Offering", "Real"]
    expect manager.send(Server.offers.form(kale, offering)).crates.size == 1
  })
}

test "a screen from a sample that was cleared can't sign in the next one" with scenarios {
  play(() => {
    manager = signed_in("admin")
    manager.send(Server.sample.load())
    opened = copy manager.send(Server.overview.get()).current[0]
    manager.send(Server.sample.clear())
    manager.send(Server.sample.load())
    prospect = copy opened.prospects()[0]
    crates = cells.spanning(prospect.offered)
    late = Server.agreements.sign(opened.crop_id, prospect.id, Seen.of(opened.revision), crates)
    expect manager.send(late) fails e and e.kind is :not_found
  })
}

test "clearing the sample takes a copy of one of its crops too" with scenarios {
  play(() => {
    manager = signed_in("admin")
    manager.send(Server.sample.load())
    _ = manager.send(Server.plans.repeat(manager.send(Server.overview.get()).current[0].crop_id))
    manager.send(Server.sample.clear())
    expect manager.send(Server.overview.get()).is_blank
  })
}

// ## Keeping real work apart

// Loads the sample, and adds Kale and Ferme Martin. Returns the ids of the sample's Strawberries
// and of those two.
fn load_beside_real_work(manager: TestClient) -> (Text, Text, Text) {
  manager.send(Server.sample.load())
  martin = add_grower(manager, "Ferme Martin")
  (crop_named(manager, "Strawberries"), helpers.add_crop(manager, "Kale", 10, [50]), martin)
}

fn grower_names(reader: TestClient) -> List<Text> {
  reader.send(Server.growers.list()).map(it => it.name).sorted()
}

test "an offer can't join the sample to real work" with scenarios {
  play(() => {
    manager = signed_in("admin")
    (berries, kale, martin) = load_beside_real_work(manager)
    stories = [berries, kale].map(id => manager.send(Server.crops.story(id)))
    expect manager.send(Server.offers.add(berries, martin, TermsForm {})) fails e
      and e.message == "Strawberries is a sample crop, so it only takes offers from sample growers."
    expect manager.send(Server.offers.add(kale, grower_id(:moulin), TermsForm {})) fails e
      and e.message == "Jardins du Moulin is a sample grower, so can only offer sample crops."
    expect [berries, kale].map(id => manager.send(Server.crops.story(id))) == stories

    next_year = manager.send(Server.plans.repeat(berries))
    expect manager.send(Server.offers.add(next_year, martin, TermsForm {})) fails e
      and e.message.contains("is a sample crop")
    manager.send(Server.offers.add(next_year, grower_id(:lac), TermsForm {}))
    manager.send(Server.offers.add(kale, martin, TermsForm {}))
  })
}

test "a sample grower's details can't be edited" with scenarios {
  play(() => {
    (manager, saved) = (signed_in("admin"), profile_of(:moulin))
    manager.send(Server.sample.load())
    edited = each(Profile { ..saved, name: "Ferme Dubois" }, Profile { ..saved, phone: "01" })
    expect manager.send(Server.growers.update(grower_id(:moulin), Edit.of(saved, edited))) fails e
      and e.message.contains("sample grower")
    expect manager.send(Server.growers.get(grower_id(:moulin))).profile == saved
  })
}

test "the forms for an offer only list what fits" with scenarios, test_tabs {
  play(() => {
    manager = signed_in("admin")
    (berries, kale, martin) = load_beside_real_work(manager)
    tab = manager.open_tab("/crops/{berries}/new-offer")
    tab.click("Grower")
    expect tab.texts(css("[role=option]")) == [
      "Maraîchers du Pays de Retz, Machecoul (Sample)",
      "Primeurs de Grand-Lieu, Saint-Philbert (Sample)",
      "Vergers de l'Erdre, Nort-sur-Erdre (Sample)",
    ]
    expect not tab.is_visible("They aren't in the book yet")
    tab.visit("/crops/{kale}/new-offer")
    tab.click("Grower")
    expect tab.texts(css("[role=option]")) == ["Ferme Martin"]

    tab.visit("/growers/{martin}")
    tab.click("Add an offer")
    expect tab.texts(css("[role=menuitem]")) == ["Kale, 8 Mar to 14 Mar 2027"]
    tab.visit("/growers/{grower_id(:moulin)}")
    expect not tab.is_visible("Edit")
    tab.click("Add an offer")
    expect tab.count(css("[role=menuitem]")) == 4 and not tab.screen().contains("Kale")
  })
}

const clear_it_first = "The sample's Strawberries season is in those weeks. Clear the sample first."

test "a real season takes the sample's place once that's cleared" with scenarios {
  play(() => {
    manager = signed_in("admin")
    (_, kale, martin) = load_beside_real_work(manager)
    manager.send(Server.offers.add(kale, martin, TermsForm { crates: helpers.typed(10, [40]) }))
    helpers.sign_now(manager, kale, martin)
    story = manager.send(Server.crops.story(kale))
    expect helpers.add_crop(manager, "Strawberries", 20, [5]) fails e
      and e.message == clear_it_first

    manager.send(Server.sample.clear())
    expect grower_names(manager) == ["Ferme Martin"]
    expect manager.send(Server.overview.get()).current is [only]
      and only.name == "Kale"
      and only.sources.map(it => it.agreed.total()) == [40]
    expect manager.send(Server.crops.story(kale)) == story
    expect helpers.add_crop(manager, "Strawberries", 20, [5]) succeeds
  })
}

test "only a real season that the sample is in the way of is told to clear it" with scenarios {
  play(() => {
    manager = signed_in("admin")
    (berries, _, _) = load_beside_real_work(manager)
    early = helpers.add_crop(manager, "Strawberries", 10, [5])
    saved = manager.send(Server.plans.form(early))
    longer = Edit.of(saved, PlanForm { ..saved, need: helpers.typed(10, [5; 4]) })
    expect manager.send(Server.plans.update(early, longer)) fails e and e.message == clear_it_first

    taken = "Strawberries already has a season in those weeks."
    expect helpers.add_crop(manager, "Strawberries", 10, [5]) fails e and e.message == taken
    _ = manager.send(Server.plans.repeat(berries))
    expect manager.send(Server.plans.repeat(berries)) fails e and e.message == taken
  })
}

// Every screen that's about an offer, its crop or its grower.
fn screens_of(crop: Str, grower: Str) -> List<Text> {
  ["", "/need", "/new-offer"].map(it => "/crops/{crop}{it}")
    + ["", "/edit", "/sign"].map(it => "/crops/{crop}/offers/{grower}{it}")
    + ["", "/edit"].map(it => "/growers/{grower}{it}")
}

// Whether each of the rows that name someone or something is marked. There has to be one.
fn marks_beside(name: Str, tab: BrowserTab, rows: Str) -> List<Bool> {
  named = tab.texts(css(rows)).filter(row => row.contains(name))
  Set.of(named.map(row => row.contains("Sample"))).keys()
}

test "the sample is marked in lists and on its screens, and nothing else is"
    with scenarios, test_tabs {
  play(() => {
    manager = signed_in("admin")
    (berries, kale, martin) = load_beside_real_work(manager)
    manager.send(Server.offers.add(kale, martin, TermsForm { crates: helpers.typed(10, [40]) }))
    manager.send(Server.approaches.set_stage(helpers.seen_offer(manager, kale, martin), :ready))
    tab = manager.open_tab("/")
    expect marks_beside("Strawberries", tab, ".board a") == [true]
    expect marks_beside("Kale", tab, ".board a") == [false]
    for (address, rows) in [("/", ".list li"), ("/approaches", "tr"), ("/growers", "tr")] {
      tab.visit(address)
      expect marks_beside("Les Coteaux Rouges", tab, rows) == [true]
      expect marks_beside("Ferme Martin", tab, rows) == [false]
    }

    tab.visit("/crops/{berries}")
    expect marks_beside("", tab, ".list li, .shortlist li") == [true]
    for address in screens_of(berries, grower_id(:moulin)) {
      tab.visit(address)
      expect tab.has_text(css("h1"), "Sample")
    }

    for address in screens_of(kale, martin) {
      tab.visit(address)
      expect not tab.screen().contains("Sample")
    }

    move_clock(24h * 400)
    later = signed_in("admin").open_tab("/")
    later.click("Past seasons")
    expect marks_beside("Strawberries", later, "details li") == [true]
    expect marks_beside("Kale", later, "details li") == [false]
  })
}

test "a call and a signing can be tried within the sample" with scenarios, test_tabs {
  play(() => {
    (manager, ann, moulin) = (signed_in("admin"), joined("ann"), grower_id(:moulin))
    (berries, _, _) = load_beside_real_work(manager)
    ann.send(Server.approaches.record_talk(berries, moulin, model.a_call(), none))
    tab = manager.open_tab("/crops/{berries}/offers/{moulin}")
    expect tab.is_visible("ann called Jardins du Moulin on 1 Mar 2027.")
    tab.click("Review and sign")
    expect tab.texts(css("h1")) == ["Sign Jardins du Moulin Sample for Strawberries? Sample"]
    tab.click("Sign the agreement")
    expect ann.send(Server.crops.get(berries)).source(moulin)?.stage == :signed
  })
}

// ## A book that already mixes the two

test "a mixed book isn't cleared until its real agreements are ended" with scenarios {
  play_mixed_book(() => {
    manager = signed_in("admin")
    opened = manager.send(Server.overview.get())
    expect opened.current.sum(it => it.sources.size) == 23  // The sample came with 21.
    expect manager.send(Server.sample.clear()) fails e
      and e.message.contains("Primeurs de Grand-Lieu for Lamb's lettuce")
      and e.message.contains("Ferme Martin for Strawberries")
    expect manager.send(Server.overview.get()) == opened

    end_now(manager, crop_named(manager, "Strawberries"), grower_named(manager, "Ferme Martin"))
    expect manager.send(Server.sample.clear()) fails e and not e.message.contains("Ferme Martin")
    end_now(manager, crop_named(manager, "Lamb's lettuce"), grower_id(:lac))
    manager.send(Server.sample.clear())

    expect grower_names(manager) == ["Ferme Dubois", "Ferme Martin", "Primeurs de Grand-Lieu"]
    expect manager.send(Server.overview.get()).current
      == opened.current.filter(it => it.name == "Kale")
    for name in grower_names(manager) {
      rename_grower(manager, grower_named(manager, name), "{name} et fils")
    }
  })
}

test "a mixed book marks only what's still the sample's, and says why it isn't cleared"
    with scenarios, test_tabs {
  play_mixed_book(() => {
    manager = signed_in("admin")
    tab = manager.open_tab("/growers")
    expect tab.texts(css("td:first-child")).filter(name => not name.contains("Sample"))
      == ["Ferme Dubois", "Ferme Martin", "Primeurs de Grand-Lieu"]
    expect tab.is_visible("Kale, Lamb's lettuce (Sample), Leeks (Sample), Tomatoes (Sample)")
    tab.click("Ferme Martin")
    tab.click("Strawberries")
    expect tab.texts(css("h1")) == ["Strawberries Sample from Ferme Martin"]

    tab.visit("/")
    tab.click("Clear the sample")
    expect tab.has_text(css("dialog"), "any offer that your growers have for a sample crop goes")
    tab.click("Clear it")
    expect tab.screen()
      .contains("Primeurs de Grand-Lieu for Lamb's lettuce; Ferme Martin for Strawberries.")
  })
}

test "a sample grower who has outlasted the sample's crops can still be cleared" {
  var db = State {}
  db.growers.insert(
    grower_id(:lac),
    Private("bo", Grower { profile: profile_of(:lac), is_sample: true }),
  )
  expect overview.get(backend.fake_user("bo"), db, Moment.epoch()).has_sample
}

test "a sample grower who offered a real crop stays real once that offer has gone" with scenarios {
  play_mixed_book(() => {
    (manager, lac) = (signed_in("admin"), grower_id(:lac))
    manager.send(
      Server.offers.remove(helpers.seen_offer(manager, crop_named(manager, "Kale"), lac))
    )
    kill()
    start([])
    expect manager.send(Server.sample.clear()) fails e and e.message.contains("Primeurs")
  })
}

test "any edit has made a sample grower real, and the others stay in the sample" {
  (saved, user) = (profile_of(:moulin), backend.fake_user("ann"))
  edited = each(
    Profile { ..saved, name: "jardins du moulin" },
    Profile { ..saved, town: "Vertou" },
    Profile { ..saved, distance: none },
    Profile { ..saved, contact: "" },
    Profile { ..saved, phone: "01" },
    Profile { ..saved, email: "" },
    Profile { ..saved, remarks: "Organic." },
  )

  var db = State {}
  for farm in Farm.all {
    profile = if farm is :moulin { copy edited } else { profile_of(farm) }
    db.growers.insert(grower_id(farm), Private("bo", Grower { profile, is_sample: true }))
  }

  make_used_growers_real(edit db)
  expect Farm.all.filter(it => not access.grower(db, user, grower_id(it)).is_sample) == [:moulin]
  expect access.adder_of(db, user, grower_id(:moulin)) == "bo"
}

test "a copy of a sample season leaves out real growers' offers" with scenarios {
  play_mixed_book(() => {
    manager = signed_in("admin")
    (berries, kale) = (crop_named(manager, "Strawberries"), crop_named(manager, "Kale"))
    copies = [berries, kale].map(id => manager.send(Server.plans.repeat(id)))
    expect copies.map(id => manager.send(Server.crops.get(id)).sources.map(it => it.grower)) == [
      [
        "Clos des Trois Chênes", "Ferme de Bel-Air", "GAEC des Sables", "Les Coteaux Rouges",
        "Potager de Goulaine", "Serres de la Loire",
      ],
      ["Primeurs de Grand-Lieu"],
    ]
  })
}

test "of a clearing and a real grower's signing for a sample crop, just one is saved"
    with scenarios {
  set_time_limit(5m)
  lead = each(-1ms, 0ms, 1ms)
  play_mixed_book(() => {
    manager = signed_in("admin")
    (berries, martin) = (crop_named(manager, "Strawberries"), grower_named(manager, "Ferme Martin"))
    end_now(manager, berries, martin)
    end_now(manager, crop_named(manager, "Lamb's lettuce"), grower_id(:lac))
    opened = Seen.of(manager.send(Server.crops.get(berries)).revision)
    crates = helpers.whole_offer(manager, berries, martin)
    calls_sent = [Server.agreements.sign(berries, martin, opened, crates), Server.sample.clear()]
    are_saved = simulate(only: [], () => tasks.map_index(2, i => {
      wait(if i == 0 { 1ms + lead } else { 1ms })
      manager.post_call(calls_sent[i]).status() == 200
    }))

    expect are_saved[0] != are_saved[1]
    expect manager.send(Server.overview.get()).has_sample == are_saved[0]
  })
}
