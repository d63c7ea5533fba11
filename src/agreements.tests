import calls { Edit }
import tasks
import test_tabs { BrowserTab, css }
import server/scenarios { TestClient, becomes_true, kill, start, wait }
import ../share/prices
import ./account { joined, signed_in }
import ./book { Talk }
import ./books { add_half_signed_crop, TwoFarms }
import ./crops { charted }
import ./helpers {
  add_crop, add_offer, amend_now, change_offer, figures, look_again, march, move_now, rename,
  rename_grower, revision_of, seen_offer, sign_now, sign_part, typed, week_field,
}
import ./main { play }
import ./offers { TermsForm }
import ./people { invited }
import ./plans { PlanForm }
import ./roles { Role }
import ./approaches
import ./dossiers

fn signed_crates(client: TestClient, crop: Str) -> List<Int> {
  client.send(Server.crops.get(crop)).outlook().balances.map(balance => Int(balance.signed))
}

test "only a manager signs or ends an agreement, and a signed offer stays signed" with scenarios {
  play(() => {
    (manager, ann) = (signed_in("admin"), joined("ann"))
    crop = add_crop(manager, "Leeks", 10, [50, 50])
    grower = add_offer(ann, crop, "Bel Air", 10, [7, 8])
    expect sign_now(ann, crop, grower) fails e
      and e.message == "Only a manager can sign, amend or end an agreement."
    expect signed_crates(ann, crop) == [0, 0]

    sign_now(manager, crop, grower)
    seen = seen_offer(ann, crop, grower)
    expect ann.send(Server.agreements.end(seen, "Frost.")) fails e and e.kind is :forbidden
    expect ann.send(Server.approaches.set_stage(seen, :contacted)) fails e and e.kind is :invalid
    expect ann.send(Server.approaches.refuse(seen, "No.")) fails e and e.kind is :invalid
    expect ann.send(Server.approaches.reopen(seen)) fails e and e.kind is :invalid
    expect ann.send(Server.offers.remove(seen)) fails e and e.kind is :invalid
    expect change_offer(manager, crop, grower, 10, [9]) fails e and e.message.contains("is signed")
    expect sign_now(manager, crop, grower) fails e and e.message.contains("is signed")
    expect signed_crates(ann, crop) == [7, 8]
  })
}

type Meanwhile =
  | own_offer
  | undone
  | harvest_moved
  | new_offer
  | removal
  | refusal
  | signing
  | amendment
  | ending
  | need
  | name

test "a signing is stopped by any change to that crop's supply" with scenarios {
  play(() => {
    (manager, ann) = (signed_in("admin"), joined("ann"))
    crop = add_crop(manager, "Leeks", 10, [50, 50])
    grower = add_offer(ann, crop, "Bel Air", 10, [7, 8])
    (rival, supplier) =
      (add_offer(ann, crop, "Rival", 10, [1]), add_offer(ann, crop, "Old", 10, [2]))
    sign_now(manager, crop, supplier)
    opened = revision_of(manager, crop)

    match each(Meanwhile.all) {
      :own_offer => change_offer(ann, crop, grower, 10, [700, 8])
      :undone => for first in [700, 7] { change_offer(ann, crop, grower, 10, [first, 8]) }
      :harvest_moved => move_now(ann, crop, rival, 1)
      :new_offer => _ = add_offer(ann, crop, "New", 11, [50])
      :removal => ann.send(Server.offers.remove(seen_offer(ann, crop, rival)))
      :refusal => ann.send(Server.approaches.refuse(seen_offer(ann, crop, rival), "No."))
      :signing => sign_now(manager, crop, rival)
      :amendment => amend_now(manager, crop, supplier, 10, [1])
      :ending => manager.send(Server.agreements.end(seen_offer(ann, crop, supplier), "Frost."))
      :name => rename_grower(ann, grower, "Other farm")
      :need => {
        plan = manager.send(Server.plans.form(crop))
        less = Edit.of(plan, PlanForm { ..plan, need: typed(10, [1, 1]) })
        _ = manager.send(Server.plans.update(crop, less))
      }
    }

    expect manager.send(Server.agreements.sign(crop, grower, opened, typed(10, [7, 8]))) fails e
      and e.message.contains("have another look")
    expect ann.send(Server.dossiers.get(crop, grower)).stage is :to_approach
    sign_now(manager, crop, grower)
  })
}

test "a note, a stage, a buyer's name and another crop don't stop a signing" with scenarios {
  play(() => {
    (manager, ann) = (signed_in("admin"), joined("ann"))
    (crop, kale) = (add_crop(manager, "Leeks", 10, [50]), add_crop(manager, "Kale", 10, [5]))
    grower = add_offer(ann, crop, "Bel Air", 10, [7])
    opened = revision_of(manager, crop)
    talk = Talk { channel: :visit, day: march(1), note: "Fine leeks." }
    ann.send(Server.approaches.record_talk(crop, grower, talk, none))
    ann.send(Server.approaches.set_stage(seen_offer(ann, crop, grower), :ready))
    rename(ann, "Anne")
    sign_now(manager, kale, add_offer(ann, kale, "Val Fleuri", 10, [5]))
    manager.send(Server.agreements.sign(crop, grower, opened, typed(10, [7])))
    expect signed_crates(ann, crop) == [7]
  })
}

// A simulation of a whole server tries only about ten orders. So this has one for each way that the
// three can set off, and test/races.py races them on the real one.
test "of three managers who fill the same gap at once, exactly one signs" with scenarios {
  set_time_limit(5m)
  delays = [each(0ms, 1ms, 2ms), each(0ms, 1ms, 2ms), each(0ms, 1ms, 2ms)]
  play(() => {
    managers = [signed_in("admin"), invited("bo", :manager).0, invited("cy", :manager).0]
    crop = add_crop(managers[0], "Leeks", 10, [50])
    rivals = ["A", "B", "C"].map(name => add_offer(managers[0], crop, name, 10, [50]))
    opened = revision_of(managers[0], crop)
    replies = simulate(only: [], () => tasks.map_index(3, i => {
      wait(delays[i])
      managers[i].post_call(Server.agreements.sign(crop, rivals[i], opened, typed(10, [50])))
    }))

    // The one who was told yes is the one who signed, and the others are told why not.
    expect replies.count(reply => reply.status() == 200) == 1
    expect replies.count(reply => reply.contains("have another look")) == 2
    expect managers[0].send(Server.crops.get(crop)).sources.map(it => it.stage is :signed)
      == replies.map(reply => reply.status() == 200)
    expect signed_crates(managers[0], crop) == [50]
  })
}

test "a signing and a buyer's change to that offer are only both saved if the offer grows later"
    with scenarios {
  set_time_limit(5m)
  play(() => {
    (manager, ann) = (signed_in("admin"), joined("ann"))
    crop = add_crop(manager, "Leeks", 10, [50])
    grower = add_offer(ann, crop, "Bel Air", 10, [7])
    (opened, saved) = (revision_of(manager, crop), ann.send(Server.offers.form(crop, grower)))
    count = each(700, 3)
    retyped = Edit.of(saved, TermsForm { crates: typed(10, [count]) })
    lead = each(-1ms, 0ms, 1ms)
    (signing, change) = simulate(
      only: [],
      () => tasks.all(
        () => {
          wait(1ms - lead)
          manager.post_call(Server.agreements.sign(crop, grower, opened, typed(10, [7])))
        },
        () => {
          wait(1ms + lead)
          ann.post_call(Server.offers.update(crop, grower, retyped))
        },
      ),
    )

    offered = ann.send(Server.dossiers.get(crop, grower)).offered.total()
    if signing.status() == 200 {
      expect signed_crates(ann, crop) == [7]
      if count < 7 {
        expect change.contains("is signed") and offered == 7
      } else {
        expect change.status() == 200 and offered == 700
      }
    } else {
      expect signing.contains("have another look") and change.status() == 200
      expect offered == count and signed_crates(ann, crop) == [0]
    }
  })
}

test "a signing is saved once, through a crash, a failing disk or a restart" with scenarios {
  play(() => {
    manager = signed_in("admin")
    crop = add_crop(manager, "Leeks", 10, [50])
    grower = add_offer(manager, crop, "Bel Air", 10, [7])
    signing = Server.agreements.sign(crop, grower, revision_of(manager, crop), typed(10, [7]))
    same_call = manager.with_header("idempotency-key", "signing")
    _ = simulate(() => same_call.post_call(signing))
    same_call.send(signing)
    kill()
    start([])
    same_call.send(signing)
    expect signed_crates(manager, crop) == [7]
    expect manager.send(Server.dossiers.get(crop, grower)).history.size == 2
  })
}

test "signing and ending only touch the remaining weeks" with scenarios {
  play(() => {
    crop = add_crop(signed_in("admin"), "Leeks", 9, [50, 50, 50, 50])
    grower = add_offer(signed_in("admin"), crop, "Bel Air", 9, [1, 2, 3, 4])
    early = add_offer(signed_in("admin"), crop, "Early", 9, [40])
    wait(168h)
    expect sign_now(signed_in("admin"), crop, early) fails e
      and e.message.contains("nothing to sign")
    sign_now(signed_in("admin"), crop, grower)
    expect signed_crates(signed_in("admin"), crop) == [0, 2, 3, 4]

    wait(168h)
    manager = signed_in("admin")
    manager.send(Server.agreements.end(seen_offer(manager, crop, grower), "Hail."))
    expect signed_crates(manager, crop) == [0, 2, 0, 0]
    manager.send(Server.approaches.set_stage(seen_offer(manager, crop, grower), :to_approach))
    expect manager.send(Server.offers.remove(seen_offer(manager, crop, grower))) fails e
      and e.message.contains("stays in the book")

    change_offer(manager, crop, grower, 12, [9])
    sign_now(manager, crop, grower)
    expect signed_crates(manager, crop) == [0, 2, 0, 9]

    // The history doesn't count a week that was already over.
    expect manager.send(Server.dossiers.get(crop, grower)).history.map(it => it.event).reversed()
      == [
        :offered(10), :signed_out_of(9, 9, 9), :ended(7, "Hail."), :moved(:to_approach),
        :offer_changed(7, 9), :signed_out_of(9, 9, 9),
      ]
  })
}

test "part of an offer is signed, and the offer stays as it was" with scenarios {
  play(() => {
    manager = signed_in("admin")
    farms = TwoFarms.offering(manager)
    sign_part(manager, farms.crop, farms.martin, 10, [100, 80, 60])
    expect farms.crates(manager, farms.martin) == ([150, 150, 60, 0], [100, 80, 60, 0])
    expect manager.send(Server.crops.story(farms.crop))[0].event == :signed_out_of(240, 360, 240)
  })
}

test "a signing above the offer is refused at its week, and so is one of nothing" with scenarios {
  play(() => {
    manager = signed_in("admin")
    TwoFarms { crop, dubois, .. } = TwoFarms.offering(manager)
    before = manager.send(Server.crops.get(crop))
    expect sign_part(manager, crop, dubois, 10, [1]) fails e
      and e.message == "That's more than the 0 offered in W10."
    expect sign_part(manager, crop, dubois, 11, [30, 51, 70]) fails e
      and e.message == "That's more than the 50 offered in W12."
      and e.field == "crates[1].crates"

    // Week 8 is over.
    expect sign_part(manager, crop, dubois, 8, [each(0, 5)]) fails e
      and e.message == "At least one crate must be signed."
    expect manager.send(Server.crops.get(crop)) == before
  })
}

// ## Through the page

// Opens the signing screen for "Late", who offers 50 and 45 crates in weeks 11 and 12.
fn open_signing(manager: TestClient, crop: Str) -> (BrowserTab, Text) {
  late = add_offer(manager, crop, "Late", 11, [50, 45])
  tab = manager.open_tab("/crops/{crop}/offers/{late}")
  tab.click("Review and sign")
  (tab, late)
}

test "a manager reviews an offer, signs it, and later ends it" with scenarios, test_tabs {
  play(() => {
    manager = signed_in("admin")
    (tab, _) = open_signing(manager, add_half_signed_crop(manager))
    expect tab.texts(css(".week-fields span")) == ["W11 15 Mar", "W12 22 Mar"]
    expect figures(tab) == ["50", "45"]
    expect tab.texts(css("output")) == ["95 crates with no price, of which 20 crates are surplus."]
    expect tab.texts(css(".stats dd"))[6..] == ["No price", "for 95 crates"]
    tab.set_network(each(:ok, :lost_reply(1)))
    tab.click("Sign the agreement")
    expect becomes_true(40s, () => tab.is_visible("Late is signed for Strawberries."))
    expect tab.texts(css(".need-line b")) == ["80", "55"]

    tab.click("Late")
    expect tab.is_visible(
      "Manager signed Late for 95 crates of 95 offered with no price, which cut the shortage by 75."
    )
    tab.click("End the agreement")
    tab.type("Why", "Frost.")
    tab.click("End it")
    expect tab.is_visible("Manager ended the agreement with Late, with 95 crates to go.")
    expect tab.texts(css(".stats dd"))[5] == "from 210 now"
  })
}

test "a manager signs only part of an offer, and sees its cost" with scenarios, test_tabs {
  play(() => {
    manager = signed_in("admin")
    farms = TwoFarms.offering(manager)
    tab = manager.open_tab("/crops/{farms.crop}/offers/{farms.martin}/sign")
    expect figures(tab) == ["150", "150", "60"]
    expect tab.is_visible(
      "360 crates for €6,300.00, of which 100 crates and €1,750.00 are surplus."
    )
    expect tab.texts(css(".stats dd"))[6..] == ["€6,300.00", "€1,750.00 of it buys surplus"]

    tab.click("Only what's short")
    expect figures(tab) == ["100", "100", "60"] and charted(tab, "W10", "extra") is none
    expect tab.is_visible("260 crates for €4,550.00, with no surplus.")

    tab.type(week_field(11), "80")
    expect charted(tab, "W11", "filled") == "height: 80%;"
    expect tab.texts(css(".stats dd"))[..7]
      == ["240", "in W10–W12", "0", "of 240 in all", "160", "from 400 now", "€4,200.00"]
    tab.set_network(each(:ok, :lost_reply(1)))
    tab.click("Sign the agreement")
    expect becomes_true(40s, () => tab.address() == "/crops/{farms.crop}")
    expect tab.texts(css(".need-line b")) == ["20", "40", "100"]
    expect tab.texts(css(".stats dd"))[6..] == ["€4,200.00", "for 240 crates to come"]
    expect farms.crates(manager, farms.martin) == ([150, 150, 60, 0], [100, 80, 60, 0])
    tab.click("History")
    expect tab.texts(css(".what"))[0]
      == "Manager signed Ferme Martin for 240 crates of 360 offered at €17.50 a crate, which cut the shortage by 240."

    // What was typed has gone with the signing.
    helpers.end_now(manager, farms.crop, farms.martin)
    tab.visit("/crops/{farms.crop}/offers/{farms.martin}/sign")
    expect figures(tab) == ["150", "150", "60"]
  })
}

test "the signing screen refuses a figure at its week, and doesn't trim it"
    with scenarios, test_tabs {
  play(() => {
    manager = signed_in("admin")
    TwoFarms { crop, dubois, .. } = TwoFarms.offering(manager)
    tab = manager.open_tab("/crops/{crop}/offers/{dubois}/sign")
    for text in ["51", "-1", "2.5", "4x"] {
      tab.type(week_field(12), text)
      tab.press("enter")
      expect tab.texts(css(".week-fields > :nth-child(2) .field-error"))
        == [if text == "51" { "Only 50 offered." } else { "Enter 0 to 50." }]
      expect tab.is_disabled("Sign the agreement") and figures(tab) == ["30", text, "70"]
    }

    for number in 11..=13 { tab.type(week_field(number), "") }
    expect tab.is_disabled("Sign the agreement")
      and tab.is_visible("At least one crate must be signed.")
    expect signed_crates(manager, crop) == [0; 4]

    tab.click("Not now")
    tab.click("Review and sign")
    expect figures(tab) == ["30", "50", "70"]
  })
}

test "a typed figure stays when its week leaves the offer, and the others follow"
    with scenarios, test_tabs {
  is_reloaded = each(false, true)
  play(() => {
    manager = signed_in("admin")
    crop = add_crop(manager, "Leeks", 10, [50])
    grower = add_offer(manager, crop, "Bel Air", 10, [7, 8, 9])
    tab = manager.open_tab("/crops/{crop}/offers/{grower}/sign")
    tab.type(week_field(12), "9")
    change_offer(manager, crop, grower, 10, [20])
    wait(3s)
    if is_reloaded { tab.reload() }
    tab.click(look_again)
    expect figures(tab) == ["20", "9"] and tab.texts(css(".field-error")) == ["Only 0 offered."]
    expect tab.is_disabled("Sign the agreement")
  })
}

test "signing and amending have a figure for just the weeks that are offered or typed in"
    with scenarios, test_tabs {
  screen = each("sign", "amend")
  play(() => {
    manager = signed_in("admin")
    crop = add_crop(manager, "Leeks", 9, [50; 6])
    grower = add_offer(manager, crop, "Bel Air", 10, [7, 0, 8, 9])
    if screen == "amend" { sign_part(manager, crop, grower, 10, [7]) }
    tab = manager.open_tab("/crops/{crop}/offers/{grower}/{screen}")
    expect tab.texts(css(".week-fields b")) == ["W10", "W12", "W13"]
    tab.type(week_field(12), "0")
    tab.type(week_field(13), "9x")
    expect figures(tab) == ["7", "0", "9x"]

    change_offer(manager, crop, grower, 10, [7, 6])
    wait(3s)
    expect tab.texts(css(".week-fields b")) == ["W10", "W11", "W13"]
    tab.type(week_field(13), each("", "0"))
    expect tab.texts(css(".week-fields b")) == ["W10", "W11"]
  })
}

test "a week that ends while a signing is typed isn't signed" with scenarios, test_tabs {
  is_reloaded = each(false, true)
  play(() => {
    crop = add_crop(signed_in("admin"), "Leeks", 9, [50, 50])
    grower = add_offer(signed_in("admin"), crop, "Bel Air", 9, [7, 8])
    wait(157h + 58m)  // It's now 23:58 on Sunday in France.
    manager = signed_in("admin")
    tab = manager.open_tab("/crops/{crop}/offers/{grower}/sign")
    tab.type(week_field(9), "999")
    tab.type(week_field(10), "5")
    wait(3m)
    if is_reloaded { tab.reload() }
    expect figures(tab) == ["5"]
    tab.click("Sign the agreement")
    expect signed_crates(manager, crop) == [0, 5]
  })
}

test "an offer's screen has its spare crates, and lists have those agreed"
    with scenarios, test_tabs {
  play(() => {
    TwoFarms { crop, martin, .. } = TwoFarms.part_signed(signed_in("admin"))
    tab = joined("ann").open_tab("/crops/{crop}")
    expect tab.texts(css("[aria-label=Signed] small")) == ["240 crates in W10–W12"]
    tab.visit("/growers/{martin}")
    expect tab.texts(css(".summary small")) == ["240 crates in W10–W12"]
    tab.click("Strawberries")
    expect tab.has_text(css("hgroup"), "240 crates in W10–W12 · 120 spare · €17.50 a crate")
    expect tab.texts(css("tbody td")).chunks(4).map(row => row.join("|"))
      == ["W10, 8 Mar|150|100|50", "W11, 15 Mar|150|80|70", "W12, 22 Mar|60|60|0"]
  })
}

test "an open screen shows each change, and waits for another look" with scenarios, test_tabs {
  play(() => {
    (manager, ann) = (signed_in("admin"), joined("ann"))
    crop = add_half_signed_crop(manager)
    (tab, late) = open_signing(manager, crop)
    change_offer(ann, crop, late, 11, [50, 5])
    wait(3s)
    expect tab.is_disabled("Sign the agreement") and tab.texts(css(".stats dd"))[0] == "35"
    expect tab.texts(css(".what")) == ["ann changed the offer from Late to 55 crates (it was 95)."]
    tab.click(look_again)

    _ = add_offer(ann, crop, "Rival", 12, [100])
    wait(3s)
    expect tab.is_disabled("Sign the agreement")
    expect tab.texts(css(".what"))
      == ["ann recorded an offer of 100 crates from Rival with no price."]
    tab.click(look_again)
    wait(1s)
    tab.click("Sign the agreement")
    expect signed_crates(ann, crop) == [20, 130, 120, 5]
  })
}

test "an offer that's removed and entered again needs another look" with scenarios, test_tabs {
  play(() => {
    (manager, ann) = (signed_in("admin"), joined("ann"))
    crop = add_half_signed_crop(manager)
    (tab, late) = open_signing(manager, crop)
    ann.send(Server.offers.remove(seen_offer(ann, crop, late)))
    wait(3s)
    expect tab.is_visible("That offer is no longer in the book.")
    ann.send(Server.offers.add(crop, late, TermsForm {
      crates: typed(11, [700]),
      price: prices.typed(99),
    }))

    wait(3s)
    expect tab.is_disabled("Sign the agreement")
    expect tab.texts(css(".what")) == [
      "ann recorded an offer of 700 crates from Late at €99.00 a crate.",
      "ann removed the offer from Late.",
    ]
  })
}

type Interruption = outage | restart | reload | going_back | demotion | session_ended

test "whatever interrupts a signing screen, it asks for another look just if the supply changed"
    with scenarios, test_tabs {
  (interruption, is_changed) = (each(Interruption.all), each(false, true))
  play(() => {
    (admin, (bo, bo_id)) = (signed_in("admin"), invited("bo", :manager))
    crop = add_half_signed_crop(admin)
    (tab, late) = open_signing(bo, crop)
    tab.type(week_field(11), "12")
    wait(3s)
    if interruption is :outage { tab.set_network(:offline) }
    if is_changed { change_offer(admin, crop, late, 11, [700]) }
    match interruption {
      :outage => {
        wait(5m)
        tab.set_network(:ok)
      }
      :restart => {
        kill()
        start([])
      }
      :reload => tab.reload()  // A phone does this by itself to a tab that it has put away.
      :going_back => {
        tab.click("Growers")
        tab.back()
      }
      :demotion => for role in Role.all {
        admin.send(Server.people.set_role(bo_id, role))
        wait(5s)
      }
      :session_ended => {
        for is_disabled in [true, false] {
          admin.send(Server.people.set_disabled(bo_id, is_disabled))
          wait(1m)
        }

        tab.type("Email", "bo@example.com")
        tab.type("Password", "a-password")
        tab.click("Sign in")
      }
    }

    wait(2m)
    expect tab.is_disabled("Sign the agreement") == is_changed
    if is_changed {
      tab.click(look_again)
      tab.reload()
    }

    tab.click("Sign the agreement")
    expect admin.send(Server.dossiers.get(crop, late)).stage is :signed
    expect signed_crates(admin, crop) == [20, 130, 82, if is_changed { 0 } else { 45 }]
  })
}

test "a link can't vouch for a change that's still to come" with scenarios, test_tabs {
  play(() => {
    manager = signed_in("admin")
    crop = add_crop(manager, "Leeks", 10, [50])
    grower = add_offer(manager, crop, "Bel Air", 10, [7])
    next = revision_of(manager, crop).value + 1
    tab = manager.open_tab("/crops/{crop}/offers/{grower}/sign?seen={next}")
    change_offer(manager, crop, grower, 10, [700])
    wait(3s)
    expect tab.is_disabled("Sign the agreement")
  })
}

test "a change that overtakes the press on Sign stops it" with scenarios, test_tabs {
  play(() => {
    (manager, ann) = (signed_in("admin"), joined("ann"))
    crop = add_half_signed_crop(manager)
    (tab, late) = open_signing(manager, crop)
    tab.set_network(:late_request(2s))
    tab.click("Sign the agreement")
    change_offer(ann, crop, late, 11, [5_000])
    wait(10s)
    expect tab.has_text(css("main"), "Nothing was signed, so have another look.")
    expect tab.is_visible(look_again) and tab.is_disabled("Sign the agreement")
    expect signed_crates(ann, crop) == [20, 130, 70, 0]
  })
}

test "a buyer isn't offered a signing, an amendment or an ending" with scenarios, test_tabs {
  play(() => {
    (manager, ann) = (signed_in("admin"), joined("ann"))
    crop = add_crop(manager, "Leeks", 10, [50])
    grower = add_offer(ann, crop, "Bel Air", 10, [7])
    tab = ann.open_tab("/crops/{crop}/offers/{grower}")
    expect tab.is_visible("Change the offer") and not tab.is_visible("Review and sign")
    sign_now(manager, crop, grower)
    expect becomes_true(5s, () => not tab.is_visible("Record a refusal"))
    expect tab.texts(css("tbody td")) == ["W10, 8 Mar", "7", "7", "0"]
      and not tab.is_visible("End the agreement")
    expect not tab.is_visible("Amend the agreement")
    tab.visit("/crops/{crop}/offers/{grower}/{each("sign", "amend")}")
    expect tab.is_visible("Only a manager can sign, amend or end an agreement.")
  })
}
