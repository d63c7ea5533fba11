import test_tabs { css }
import server/scenarios { wait }
import ./account { joined, signed_in }
import ./books { add_half_signed_crop }
import ./crops { charted }
import ./helpers { add_crop, add_offer, change_offer, march, seen_offer }
import ./main { play }
import ./dossiers

fn call_on(day: Int) -> Talk { Talk { channel: :call, day: march(day), note: "Keen." } }

test "an approach goes from a first call to a refusal, and can be reopened" with scenarios {
  play(() => {
    (ann, bo) = (joined("ann"), joined("bo"))
    crop = add_crop(signed_in("admin"), "Leeks", 10, [50])
    grower = add_offer(ann, crop, "Bel Air", 10, [7])
    ann.send(Server.approaches.record_talk(crop, grower, call_on(1), march(8)))
    called = ann.send(Server.dossiers.get(crop, grower))
    expect called.stage is :contacted and called.follow_up == march(8) and called.is_mine

    bo.send(Server.approaches.take_over(crop, grower))
    bo.send(Server.approaches.set_stage(seen_offer(bo, crop, grower), :negotiating))
    bo.send(Server.approaches.refuse(seen_offer(bo, crop, grower), "Sells at the market."))
    refused = ann.send(Server.dossiers.get(crop, grower))
    expect refused.stage is :refused and refused.follow_up is none and refused.buyer == "bo"
    expect change_offer(ann, crop, grower, 10, [9]) fails e and e.message.contains("has refused")

    ann.send(Server.approaches.reopen(seen_offer(ann, crop, grower)))
    happened = ann.send(Server.dossiers.get(crop, grower)).history
    expect happened.map(it => "{it.author} {it.event.name}")
      == ["ann reopened", "bo refused", "bo moved", "bo taken_over", "ann talked", "ann offered"]
  })
}

test "a talk can't be in the future, nor a follow-up in the past" with scenarios {
  play(() => {
    (ann, crop) = (joined("ann"), add_crop(signed_in("admin"), "Leeks", 10, [50]))
    grower = add_offer(ann, crop, "Bel Air", 10, [7])
    expect ann.send(Server.approaches.record_talk(crop, grower, call_on(2), none)) fails e
      and e.message == "That day hasn't come yet."
    yesterday = march(1).plus_days(-1)
    expect ann.send(Server.approaches.record_talk(crop, grower, call_on(1), yesterday)) fails e
      and e.message == "That day has already passed."
    ann.send(Server.approaches.record_talk(crop, grower, call_on(1), march(1)))
  })
}

test "a talk settles a follow-up that's due, but not a colleague's later one" with scenarios {
  play(() => {
    (ann, crop) = (joined("ann"), add_crop(signed_in("admin"), "Leeks", 10, [50]))
    grower = add_offer(ann, crop, "Bel Air", 10, [7])
    for planned in [march(2), march(1)] {
      ann.send(Server.approaches.record_talk(crop, grower, call_on(1), planned))
      signed_in("admin").send(Server.approaches.record_talk(crop, grower, call_on(1), none))
      expect ann.send(Server.dossiers.get(crop, grower)).follow_up
        == if planned == march(2) { some(planned) } else { none }
    }
  })
}

test "nobody signs or refuses by moving the stage" with scenarios {
  play(() => {
    (ann, crop) = (joined("ann"), add_crop(signed_in("admin"), "Leeks", 10, [50]))
    seen = seen_offer(ann, crop, add_offer(ann, crop, "Bel Air", 10, [7]))
    expect ann.send(Server.approaches.set_stage(seen, each(:signed, :refused))) fails e
      and e.kind is :invalid
  })
}

test "a late decision doesn't undo newer ones, even if they cancel out" with scenarios {
  play(() => {
    (ann, bo) = (joined("ann"), joined("bo"))
    crop = add_crop(signed_in("admin"), "Leeks", 10, [50])
    grower = add_offer(ann, crop, "Bel Air", 10, [7])
    stale = seen_offer(ann, crop, grower)
    bo.send(Server.approaches.set_stage(seen_offer(bo, crop, grower), :ready))
    expect bo.send(Server.offers.remove(seen_offer(bo, crop, grower))) fails e
      and e.message.contains("stays in the book")
    bo.send(Server.approaches.set_stage(seen_offer(bo, crop, grower), :to_approach))
    expect ann.send(Server.approaches.refuse(stale, "No.")) fails e
      and e.code == "changed_elsewhere"
    expect ann.send(Server.offers.remove(stale)) fails e and e.code == "changed_elsewhere"

    ann.send(Server.offers.remove(seen_offer(ann, crop, grower)))
    expect bo.send(Server.dossiers.get(crop, grower)) fails e and e.kind is :not_found
  })
}

// ## Through the page

test "a buyer records a visit, and then a refusal, which another reopens"
    with scenarios, test_tabs {
  play(() => {
    (ann, crop) = (joined("ann"), add_half_signed_crop(signed_in("admin")))
    address = "/crops/{crop}/offers/{add_offer(ann, crop, "Late", 11, [50, 45, 5])}"
    tab = ann.open_tab(address)
    expect tab.texts(css(".stats dd"))
      == ["75", "in W11–W12", "25", "of 100 offered", "135", "from 210 now"]
    expect charted(tab, "W11", "filled") == "height: 20%;"
    expect charted(tab, "W13", "extra") == "height: 3.3%;"

    tab.type("What was said", "Fine fruit.")
    tab.type("How", "Visit")
    tab.type("Follow up on", "2027-02-20")
    tab.click("Add the note")
    expect tab.is_visible("That day has already passed.")
    tab.type("Follow up on", "2027-03-05")
    tab.click("Add the note")
    expect tab.is_visible("Follow up: 5 Mar")
    expect tab.texts(css("[aria-pressed=true]")) == ["Contacted"]

    tab.click("Negotiating")
    tab.click("Record a refusal")
    tab.type("Why", "Sold out.")
    tab.click("Record the refusal")
    theirs = joined("bo").open_tab(address)
    theirs.click("Take it over")
    theirs.click("Reopen the approach")
    expect theirs.is_visible("Looked after by bo")
    expect theirs.texts(css("blockquote")) == ["Sold out.", "Fine fruit."]
    expect theirs.texts(css(".what")) == [
      "bo reopened the approach to Late.",
      "bo took over the approach to Late.",
      "ann recorded a refusal from Late.",
      "ann moved Late to “Negotiating”.",
      "ann visited Late on 1 Mar 2027.",
      "ann recorded an offer of 100 crates from Late with no price.",
    ]
  })
}

test "a note is saved once, whatever the network does" with scenarios, test_tabs {
  play(() => {
    (ann, crop) = (joined("ann"), add_crop(signed_in("admin"), "Leeks", 10, [50]))
    tab = ann.open_tab("/crops/{crop}/offers/{add_offer(ann, crop, "Bel Air", 10, [7])}")
    tab.type("What was said", "Keen.")
    tab.set_network(each(:lost_request(1), :lost_reply(1), :repeat(5s)))
    tab.click("Add the note")
    wait(45s)
    expect tab.texts(css("blockquote")) == ["Keen."] and tab.value("What was said") == ""
  })
}

test "an offer that was entered by mistake is removed" with scenarios, test_tabs {
  play(() => {
    (ann, crop) = (joined("ann"), add_crop(signed_in("admin"), "Leeks", 10, [50]))
    tab = ann.open_tab("/crops/{crop}/offers/{add_offer(ann, crop, "Bel Air", 10, [7])}")
    tab.click("Remove this offer")
    tab.click("Remove")
    expect tab.is_visible("There are no open offers for this crop.")
  })
}
