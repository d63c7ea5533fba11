import calls { Edit }
import tasks
import test_tabs { BrowserTab, css }
import server/scenarios { becomes_true, kill, move_clock, start, TestClient, wait }
import ../share/prices
import ./account { joined, signed_in }
import ./agreements
import ./books { TwoFarms }
import ./crops
import ./helpers {
  add_grower, amend_now, crop_named, end_now, figures, look_again, play_whole_book, revision_of,
  sign_now, typed, week_field,
}
import ./main { play }
import ./offers { TermsForm }
import ./people { invited }

test "an amendment that isn't allowed is refused, and changes nothing" with scenarios {
  play(() => {
    (manager, ann) = (signed_in("admin"), joined("ann"))
    TwoFarms { crop, martin, dubois } = TwoFarms.with_late_harvest(manager)
    before = manager.send(Server.crops.get(crop))
    expect amend_now(ann, crop, martin, 10, [100, 100, 60]) fails e and e.kind is :forbidden
    expect amend_now(manager, crop, martin, 10, [100, 80, 61]) fails e
      and e.message == "That's more than the 60 offered in W12."
    expect amend_now(manager, crop, martin, 10, [0, 0, 0, 0]) fails e
      and e.message == "To cut everything, end the agreement instead."
    expect amend_now(manager, crop, martin, 10, [30, 80, 60], can_still_supply: none) fails e
      and e.message.contains("whether they can still supply")
    expect amend_now(manager, crop, dubois, 11, [30]) fails e
      and e.message == "There's no agreement to amend."

    for reason in [`,"reason":""`, `,"reason":" "`, ""] {
      reply = manager.post(
        "/_calls/agreements/amend",
        """
          \{"crop_id":"{crop}","grower_id":"{martin}","revision":{before.revision},
          "crates":[\{"week":2984,"crates":30}],"can_still_supply":true{reason}}
          """,
      )
      expect reply.status() == 400 and reply.contains("reason")
    }

    expect manager.send(Server.crops.get(crop)) == before
  })
}

test "an amendment that changes nothing records nothing" with scenarios {
  play(() => {
    manager = signed_in("admin")
    TwoFarms { crop, martin, .. } = TwoFarms.with_late_harvest(manager)
    before = (manager.send(Server.crops.get(crop)), manager.send(Server.crops.story(crop)))
    same = typed(8, [5, 0, 100, 80, 60])  // Week 8 is over.
    expect not manager.send(
      Server.agreements.amend(crop, martin, revision_of(manager, crop), same, "Frost", false)
    )
    expect (manager.send(Server.crops.get(crop)), manager.send(Server.crops.story(crop))) == before
  })
}

test "if the grower can't supply a cut, the offer drops in just the cut weeks"
    with scenarios, test_tabs {
  can_still_supply = each(false, true)
  play(() => {
    manager = signed_in("admin")
    farms = TwoFarms.with_late_harvest(manager)
    amend_now(
      manager,
      farms.crop,
      farms.martin,
      10,
      [30, 80, 0, 5],
      can_still_supply: can_still_supply,
    )
    kill()
    start([])
    (offered, outcome): (List<Int>, Text) = if can_still_supply {
      ([150, 150, 60, 45], "stayed as it was")
    } else {
      ([30, 150, 0, 45], "dropped to match what was cut")
    }

    expect farms.crates(manager, farms.martin) == (offered, [30, 80, 0, 5])
    tab = manager.open_tab("/crops/{farms.crop}?part=history")
    expect tab.texts(css(".what"))[0]
      == "Manager amended the agreement with Ferme Martin: W10 from 100 to 30, W12 from 60 to 0, W13 from 0 to 5. The offer {outcome}."
    expect tab.texts(css("blockquote")) == ["Frost"]
  })
}

test "of an amendment, a signing and a cut in the offer, none that clash are both saved"
    with scenarios {
  set_time_limit(5m)
  delays = [each(0ms, 1ms, 2ms), each(0ms, 1ms, 2ms), each(0ms, 1ms, 2ms)]
  play(() => {
    people = [signed_in("admin"), invited("bo", :manager).0, joined("ann")]
    farms = TwoFarms.part_signed(people[0])
    TwoFarms { crop, martin, dubois } = farms
    (opened, saved) =
      (revision_of(people[0], crop), people[2].send(Server.offers.form(crop, martin)))
    smaller = Edit.of(saved, TermsForm { ..saved, crates: typed(10, [150, 80, 60]) })
    more = Server.agreements.amend(crop, martin, opened, typed(10, [100, 100, 60]), "More", none)
    [is_amended, is_signed, is_cut] = simulate(only: [], () => tasks.map_index(3, i => {
      wait(delays[i])
      reply = match i {
        0 => people[0].post_call(more)
        1 => people[1].post_call(Server.agreements.sign(crop, dubois, opened, typed(11, [20])))
        else => people[2].post_call(Server.offers.update(crop, martin, smaller))
      }

      reply.status() == 200
    })) else panic("there were three calls")

    // A signing leaves room for the cut, but an amendment doesn't.
    expect is_amended != is_cut and not (is_amended and is_signed)
    expect farms.crates(people[0], martin)
      == if is_amended {
        ([150, 150, 60, 0], [100, 100, 60, 0])
      } else {
        ([150, 80, 60, 0], [100, 80, 60, 0])
      }

    expect farms.crates(people[0], dubois).1 == [0, if is_signed { 20 } else { 0 }, 0, 0]
  })
}

test "an amendment is saved once, through a crash, a failing disk or a restart" with scenarios {
  play(() => {
    manager = signed_in("admin")
    farms = TwoFarms.part_signed(manager)
    TwoFarms { crop, martin, .. } = farms
    opened = revision_of(manager, crop)
    frost = Server.agreements.amend(crop, martin, opened, typed(10, [30, 80, 60]), "Frost", false)
    same_call = manager.with_header("idempotency-key", "amending")
    _ = simulate(() => same_call.post_call(frost))
    expect same_call.send(frost)
    kill()
    start([])
    expect same_call.send(frost)
    expect farms.crates(manager, martin) == ([30, 150, 60, 0], [30, 80, 60, 0])
    expect manager.send(Server.crops.changes_since(crop, opened.value)).size == 1
  })
}

// ## Through the page

const save = "Save the amendment"
const still_supplied = "Yes, keep them on offer"
const not_supplied = "No, drop the offer to what's agreed in those weeks"

fn open_amending(manager: TestClient, crop: Str, grower: Str) -> BrowserTab {
  tab = manager.open_tab("/crops/{crop}/offers/{grower}")
  tab.click("Amend the agreement")
  tab
}

test "a manager cuts a week after a frost, which stops a signing that's open"
    with scenarios, test_tabs {
  can_still_supply = each(false, true)
  play(() => {
    manager = signed_in("admin")
    farms = TwoFarms.with_late_harvest(manager)
    TwoFarms { crop, martin, dubois } = farms
    signing = invited("bo", :manager).0.open_tab("/crops/{crop}/offers/{dubois}/sign")
    tab = open_amending(manager, crop, martin)
    expect figures(tab) == ["100", "80", "60", "0"] and not tab.is_visible(still_supplied)
    tab.type(week_field(10), "30")
    expect tab.texts(css(".stats dd"))[4..7] == ["230", "from 160 now", "€2,975.00"]

    tab.click(save)
    expect tab.attribute("Why", "aria-invalid") == "true"
    tab.type("Why", "Frost")
    tab.click(save)
    expect tab.texts(css(".field-error"))
      == ["Say whether they can still supply the crates that are cut."]
    tab.click(if can_still_supply { still_supplied } else { not_supplied })
    wait(3s)
    tab.reload()
    tab.set_network(each(:ok, :lost_reply(1)))
    tab.click(save)
    expect becomes_true(40s, () => tab.is_visible("The agreement with Ferme Martin is amended."))
    expect tab.texts(css(".stats dd"))[0] == "230"
    expect farms.crates(manager, martin)
      == ([if can_still_supply { 150 } else { 30 }, 150, 60, 45], [30, 80, 60, 0])
    expect (
      tab.texts(css(".summary a:first-child")).join(", "),
      tab.texts(css(".credit b")).join(", "),
    )
      == if can_still_supply {
        ("Ferme Martin, Ferme Dubois", "135, 130")
      } else {
        ("Ferme Dubois, Ferme Martin", "130, 65")
      }

    wait(3s)
    expect signing.is_disabled("Sign the agreement")
      and signing.texts(css("blockquote")) == ["Frost"]
    expect signing.has_text(css(".what"), "Ferme Martin: W10 from 100 to 30.")

    tab.visit("/crops/{crop}/offers/{martin}/amend")
    expect figures(tab) == ["30", "80", "60", "0"] and tab.value("Why") == ""
  })
}

test "an amendment waits for another look, and keeps its figures" with scenarios, test_tabs {
  play(() => {
    manager = signed_in("admin")
    farms = TwoFarms.with_late_harvest(manager)
    tab = open_amending(manager, farms.crop, farms.martin)
    tab.type(week_field(11), "100")
    tab.type(week_field(13), "45")
    tab.type("Why", "Late harvest")
    sign_now(invited("bo", :manager).0, farms.crop, farms.dubois)
    wait(3s)
    for _ in 0..2 {
      expect tab.is_disabled(save) and figures(tab) == ["100", "100", "60", "45"]
      tab.reload()
    }

    tab.click(look_again)
    expect tab.is_visible("305 crates for €5,337.50, of which 55 crates and €962.50 are surplus.")
    tab.click("Only what's short")
    expect figures(tab) == ["100", "70", "50", "30"]
    expect tab.has_text(css("legend"), "cut in W11–W12?")
    tab.click(still_supplied)
    tab.click(save)
    expect farms.crates(manager, farms.martin) == ([150, 150, 60, 45], [100, 70, 50, 30])
    expect tab.texts(css(".stats dd"))[0] == "0" and tab.count(css(".ranking li")) == 0
    expect tab.texts(css(".stats dd"))[6..]
      == ["€4,375.00", "for 250 crates to come, plus 150 crates with no price"]
  })
}

test "an amendment doesn't undo another manager's cut in a week that it left alone"
    with scenarios, test_tabs {
  play(() => {
    manager = signed_in("admin")
    farms = TwoFarms.part_signed(manager)
    tab = open_amending(manager, farms.crop, farms.martin)
    tab.type(week_field(11), "100")
    tab.type("Why", "More")
    tab.set_network(:late_request(2s))
    tab.click(save)
    amend_now(manager, farms.crop, farms.martin, 10, [30, 90, 60])
    wait(10s)
    expect tab.has_text(css("main"), "Nothing was amended, so have another look.")
    tab.set_network(:ok)
    tab.reload()
    tab.click(look_again)
    tab.click(save)
    expect farms.crates(manager, farms.martin).1 == [30, 100, 60, 0]
  })
}

test "a week that ends while an amendment is typed stays as it was" with scenarios, test_tabs {
  is_reloaded = each(false, true)
  play(() => {
    farms = TwoFarms.with_late_harvest(signed_in("admin"))
    move_clock(325h + 58m)  // It's now 23:58 on the Sunday of week 10 in France.
    manager = signed_in("admin")
    tab = open_amending(manager, farms.crop, farms.martin)
    tab.type(week_field(10), "50")
    tab.type(week_field(11), "100")
    tab.click(not_supplied)
    tab.type("Why", "Frost")
    wait(3m)
    if is_reloaded { tab.reload() }
    tab.click(save)
    expect farms.crates(manager, farms.martin) == ([0, 150, 60, 45], [100, 100, 60, 0])
    expect tab.texts(css(".stats dd"))[6] == "€2,800.00"
    tab.click("History")
    expect tab.texts(css(".what"))[0]
      == "Manager amended the agreement with Ferme Martin: W11 from 80 to 100. The offer stayed as it was."

    end_now(manager, farms.crop, farms.martin)
    expect farms.crates(manager, farms.martin) == ([0, 150, 60, 45], [100, 0, 0, 0])
    tab.visit("/crops/{farms.crop}")
    expect tab.texts(css(".ranking .badge"))[0] == "Negotiating"
      and tab.texts(css(".credit b"))[0] == "205"
  })
}

test "the amending screen says when there's nothing left, no change or no agreement"
    with scenarios, test_tabs {
  play(() => {
    manager = signed_in("admin")
    TwoFarms { crop, martin, .. } = TwoFarms.part_signed(manager)
    tab = open_amending(manager, crop, martin)
    tab.type("Why", "Checking")
    tab.click(save)
    expect tab.is_visible("The remaining weeks are as they were, so nothing was recorded.")

    tab.visit("/crops/{crop}/offers/{martin}/amend")
    for number in 10..=12 { tab.type(week_field(number), "0") }
    expect tab.is_disabled(save) and tab.is_visible("To cut everything, end the agreement instead.")
    end_now(manager, crop, martin)
    wait(3s)
    expect tab.has_text(css("main"), "There's no agreement to amend.") and not tab.is_visible(save)
  })
}

test "an agreement that an earlier release saved can be amended" with scenarios, test_tabs {
  (name, grower, number, was) =
    each(("Strawberries", "sample-bel_air", 16, 75), ("Tomatoes", "sample-goulaine", 38, 32))
  play_whole_book(() => {
    manager = signed_in("admin")
    crop = crop_named(manager, name)
    shortage = manager.send(Server.crops.get(crop)).outlook().shortage()
    tab = open_amending(manager, crop, grower)
    expect tab.value(week_field(number)) == "{was}"
    tab.type(week_field(number), "10")
    tab.click(not_supplied)
    tab.type("Why", "Hail")
    tab.click(save)
    expect tab.texts(css(".stats dd"))[0] == (shortage + was - 10).with_commas()
  })
}

test "the largest offer is signed, costed to the cent and amended" with scenarios, test_tabs {
  set_time_limit(2m)
  play(() => {
    manager = signed_in("admin")
    crop = helpers.add_crop(manager, "Potatoes", 9, [99_998; 53])
    grower = add_grower(manager, "Vast")
    terms = TermsForm { crates: typed(9, [99_999; 105]), price: prices.typed(9_999.99) }
    manager.send(Server.offers.add(crop, grower, terms))
    tab = manager.open_tab("/crops/{crop}/offers/{grower}/sign")
    expect tab.is_visible(
      "10,499,895 crates for €104,998,845,001.05, of which 5,200,001 crates and €51,999,957,999.99 are surplus."
    )
    tab.click("Sign the agreement")
    expect tab.texts(css(".stats dd"))[6] == "€104,998,845,001.05"

    tab.visit("/crops/{crop}/offers/{grower}/amend")
    tab.click("Only what's short")
    tab.click(not_supplied)
    tab.type("Why", "Too many")
    tab.click(save)
    expect tab.texts(css(".stats dd"))[6] == "€52,998,887,001.06"
    expect manager.send(Server.crops.get(crop)).source(grower)?.offered.total() == 53 * 99_998
  })
}
