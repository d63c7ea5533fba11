import tasks
import test_tabs { BrowserTab, css }
import server/scenarios { anonymous, becomes_true, kill, move_clock, start, TestClient, wait }
import ../share/weekly { Weekly }
import ./account { joined, signed_in }
import ./agreements
import ./approaches
import ./book { Profile, Talk }
import ./books { ThreeFarms }
import ./crops
import ./dossiers
import ./helpers {
  add_crop, add_offer, change_offer, crop_named, figures, look_again, march, move_now, offered,
  play_whole_book, revision_of, seen_offer, shift_by, sign_now, sign_part, typed, week, week_field,
}
import ./main { play }
import ./offers { TermsForm }
import ./plans
import ./sample

fn credit(reader: TestClient, crop: Str, grower: Str) -> Int {
  reader.send(Server.crops.get(crop)).outlook().credit(offered(reader, crop, grower))
}

test "a move changes the weeks, and nothing else about the offer" with scenarios {
  (offset, first, expected_credit) = each((2, 12, 140), (-1, 9, 0), (5, 15, 0), (12, 22, 0))
  play(() => {
    (manager, ann) = (signed_in("admin"), joined("ann"))
    ThreeFarms { crop, dubois, .. } = ThreeFarms.under_way(manager)
    talk = Talk { channel: :call, day: march(1), note: "A cold spring." }
    manager.send(Server.approaches.record_talk(crop, dubois, talk, march(9)))
    move_now(ann, crop, dubois, offset)
    dossier = ann.send(Server.dossiers.get(crop, dubois))
    expect dossier.offered == Weekly.starting(week(first), [80, 0, 60])
    expect dossier.stage is :negotiating and dossier.price == 20
    expect dossier.buyer == "Manager" and dossier.follow_up == march(9)
    expect credit(ann, crop, dubois) == expected_credit
    expect ann.send(Server.crops.get(crop)).outlook().shortage() == 300
  })
}

test "a move that can't be made is refused with the reason, and changes nothing" with scenarios {
  play(() => {
    (manager, ann) = (signed_in("admin"), joined("ann"))
    ThreeFarms { crop, alpha, dubois, beta } = ThreeFarms.under_way(manager)
    ann.send(Server.approaches.refuse(seen_offer(ann, crop, beta), "No."))
    unasked = add_offer(ann, crop, "Unasked", 10, [])
    distant = add_offer(ann, crop, "Distant", 9 + 103, [1, 1])
    before = (ann.send(Server.crops.get(crop)), ann.send(Server.crops.story(crop)))

    expect move_now(ann, crop, dubois, -2) fails e
      and e.message == "That would put crates in W8, which is over."
    expect move_now(ann, crop, beta, 1) fails e and e.message.contains("has refused")
    expect move_now(ann, crop, unasked, 1) fails e and e.message.contains("nothing to move")
    expect move_now(ann, crop, distant, 1) fails e and e.message.contains("two years ahead")
    expect move_now(manager, crop, alpha, 1) fails e and e.message.contains("signed for 100 in W10")

    seen = seen_offer(ann, crop, dubois)
    expect anonymous().send(Server.offers.move_harvest(seen, shift_by(1))) fails e
      and e.kind is :signed_out
    for weeks in ["0", "1.5", "13", "-1"] {
      reply = ann.post(
        "/_calls/offers/move_harvest",
        """
          \{"seen":\{"crop_id":"{crop}","grower_id":"{dubois}","version":"{seen.value.version}"},
          "shift":\{"direction":"later","weeks":{weeks}}}
          """,
      )
      expect reply.status() == 400
      expect reply.contains(if weeks == "1.5" { "whole number" } else { "from 1 to 12 weeks" })
    }

    expect (ann.send(Server.crops.get(crop)), ann.send(Server.crops.story(crop))) == before
  })
}

test "a signed offer moves if it still covers its agreement, which stays" with scenarios {
  play(() => {
    (manager, ann) = (signed_in("admin"), joined("ann"))
    ThreeFarms { crop, dubois, .. } = ThreeFarms.under_way(manager)
    sign_part(manager, crop, dubois, 12, [50])
    move_now(ann, crop, dubois, 2)
    source = ann.send(Server.crops.get(crop)).source(dubois) else panic("they have an offer")
    expect source.stage is :signed and source.agreed == Weekly.starting(week(12), [50])
    expect source.offered == Weekly.starting(week(12), [80, 0, 60])
  })
}

test "a week that's over stays as it was, and is in next year's copy" with scenarios, test_tabs {
  play(() => {
    ThreeFarms { crop, dubois, .. } = ThreeFarms.under_way(signed_in("admin"))
    seen = seen_offer(signed_in("admin"), crop, dubois)
    move_clock(2 * 168h)
    manager = signed_in("admin")
    manager.send(Server.offers.move_harvest(seen, shift_by(1)))
    expect offered(manager, crop, dubois) == Weekly.starting(week(13), [60])
    expect credit(manager, crop, dubois) == 60
    expect offered(manager, manager.send(Server.plans.repeat(crop)), dubois)
      == Weekly.starting(week(10) + 52, [80, 0, 0, 60])
    expect manager.open_tab("/crops/{crop}?part=history").texts(css(".what"))[0]
      == "Manager changed the offer from Ferme Dubois: 60 crates moved 1 week later, from W12 to W13."
  })
}

test "a move is saved once, through a crash, a failing disk or a restart" with scenarios {
  play(() => {
    manager = signed_in("admin")
    ThreeFarms { crop, dubois, .. } = ThreeFarms.under_way(manager)
    opened = manager.send(Server.crops.get(crop)).revision
    move = Server.offers.move_harvest(seen_offer(manager, crop, dubois), shift_by(2))
    same_call = manager.with_header("idempotency-key", "moving")
    _ = simulate(() => same_call.post_call(move))
    same_call.send(move)
    kill()
    start([])
    same_call.send(move)

    // Without its key, the same request is stopped.
    expect manager.post_call(move).contains("changed_elsewhere")
    expect offered(manager, crop, dubois) == Weekly.starting(week(12), [80, 0, 60])
    expect manager.send(Server.crops.changes_since(crop, opened)).size == 1
  })
}

test "of two moves and a signing of one offer at once, exactly one is saved" with scenarios {
  set_time_limit(5m)
  delays = [each(0ms, 1ms, 2ms), each(0ms, 1ms, 2ms), each(0ms, 1ms, 2ms)]
  play(() => {
    people = [joined("ann"), joined("bo"), signed_in("admin")]
    ThreeFarms { crop, dubois, .. } = ThreeFarms.under_way(people[2])
    (seen, opened) = (seen_offer(people[0], crop, dubois), revision_of(people[2], crop))
    is_saved = simulate(only: [], () => tasks.map_index(3, i => {
      wait(delays[i])
      reply = if i < 2 {
        people[i].post_call(Server.offers.move_harvest(seen, shift_by(i + 1)))
      } else {
        people[i].post_call(Server.agreements.sign(crop, dubois, opened, typed(12, [60])))
      }

      expect reply.status() == 200 or reply.contains("changed_elsewhere")
      reply.status() == 200
    }))

    expect is_saved.count(it => it) == 1
    first = if is_saved[0] { 11 } else if is_saved[1] { 12 } else { 10 }
    expect offered(people[0], crop, dubois) == Weekly.starting(week(first), [80, 0, 60])
    expect people[0].send(Server.crops.changes_since(crop, opened.value)).size == 1
  })
}

// ## Through the page

const confirm = "Confirm the move"
const two_weeks_later = "ann changed the offer from Ferme Dubois: 140 crates moved 2 weeks later, from W10–W12 to W12–W14."

fn choose(person: TestClient, crop: Str, grower: Str, how_far: Str, which_way: Str) -> BrowserTab {
  tab = person.open_tab("/crops/{crop}/offers/{grower}")
  tab.click("Move the harvest")
  tab.type("How far", how_far)
  tab.type("Which way", which_way)
  tab
}

// The offer as it is, and then as it would be.
fn preview(tab: BrowserTab) -> List<Text> { tab.texts(css("form hgroup p")) }

fn is_moved(tab: BrowserTab) -> Bool { becomes_true(40s, () => tab.is_visible("Change the offer")) }

test "a buyer sees the new weeks and the credit, and moves a harvest" with scenarios, test_tabs {
  play(() => {
    ThreeFarms { crop, dubois, .. } = ThreeFarms.under_way(signed_in("admin"))
    tab = choose(joined("ann"), crop, dubois, "2 weeks", "Later")
    expect preview(tab)
      == ["140 crates in W10, W12 · Credit 60", "140 crates in W12, W14 · Credit 140"]
    expect tab.texts(css(".week-list > div"))
      == ["W10, 8 Mar 80", "W12, 22 Mar 60", "W12, 22 Mar 80", "W14, 5 Apr 60"]
    tab.click(confirm)
    expect tab.has_text(css("hgroup"), "Negotiating 140 crates in W12, W14 · €20.00 a crate")

    tab.click("Strawberries")
    expect tab.texts(css(".stats dd"))[0] == "300"
    expect tab.texts(css(".shortlist li")) == ["Ferme Dubois +140", "Ferme Beta +40"]
    expect tab.has_text(css(".shortlist"), "The open offers leave 120 crates short.")
    kill()
    start([])
    tab.visit("/crops/{crop}?part=history")
    expect tab.texts(css(".what"))[0] == two_weeks_later
  })
}

test "the screen follows each choice, and says why one can't be made" with scenarios, test_tabs {
  play(() => {
    manager = signed_in("admin")
    ThreeFarms { crop, dubois, .. } = ThreeFarms.under_way(manager)
    tab = choose(manager, crop, dubois, "5 weeks", "Later")
    expect tab.texts(css("select option")).size == 2 + 12
    expect preview(tab)[1] == "140 crates in W15, W17 · Credit 0"
    tab.type("Which way", "Earlier")
    tab.type("How far", "2 weeks")
    expect tab.is_visible("That would put crates in W8, which is over.")
    expect tab.is_disabled(confirm) and preview(tab).size == 1
    tab.type("How far", "1 week")
    expect preview(tab)[1] == "140 crates in W9, W11 · Credit 0" and not tab.is_disabled(confirm)
    tab.click("Cancel")
    expect tab.has_text(css("hgroup"), "140 crates in W10, W12")
  })
}

test "an offer that's refused or has no crates can't be moved" with scenarios, test_tabs {
  play(() => {
    manager = signed_in("admin")
    ThreeFarms { crop, beta, .. } = ThreeFarms.under_way(manager)
    tab = choose(manager, crop, beta, "1 week", "Later")
    manager.send(Server.approaches.refuse(seen_offer(manager, crop, beta), "No."))
    wait(3s)
    expect tab.has_text(css("main"), "This grower has refused.") and not tab.is_visible(confirm)
    tab.click("Back to the offer")
    expect not tab.is_visible("Move the harvest")

    tab.visit("/crops/{crop}/offers/{add_offer(manager, crop, "Unasked", 10, [])}/move")
    expect tab.is_disabled(confirm) and tab.has_text(css("form"), "there's nothing to move")
  })
}

test "a signed grower's credit, before and after, is for their spare crates"
    with scenarios, test_tabs {
  play(() => {
    manager = signed_in("admin")
    ThreeFarms { crop, dubois, .. } = ThreeFarms.under_way(manager)
    sign_part(manager, crop, dubois, 12, [50])
    tab = choose(joined("ann"), crop, dubois, "1 week", "Later")
    expect tab.is_disabled(confirm) and tab.has_text(css(".alert"), "signed for 50 in W12")
    tab.type("How far", "2 weeks")
    expect preview(tab)
      == ["140 crates in W10, W12 · Credit 10", "140 crates in W12, W14 · Credit 90"]
    tab.click(confirm)
    expect tab.has_text(css("hgroup"), "Signed 50 crates in W12 · 90 spare")
  })
}

test "of two buyers who choose the same move, the second is stopped, and so is a signing"
    with scenarios, test_tabs {
  is_overtaken = each(false, true)
  play(() => {
    manager = signed_in("admin")
    ThreeFarms { crop, dubois, beta, .. } = ThreeFarms.under_way(manager)
    signing = manager.open_tab("/crops/{crop}/offers/{beta}/sign")
    first = choose(joined("ann"), crop, dubois, "2 weeks", "Later")
    second = choose(joined("bo"), crop, dubois, "2 weeks", "Later")
    if is_overtaken {
      second.set_network(:late_request(2s))
      second.click(confirm)
    }

    first.set_network(:lost_reply(1))
    first.click(confirm)
    expect is_moved(first)
    wait(10s)
    second.set_network(:ok)
    for _ in 0..2 {
      expect second.is_disabled(confirm) and second.texts(css(".what")) == [two_weeks_later]
      second.reload()
    }

    expect offered(manager, crop, dubois) == Weekly.starting(week(12), [80, 0, 60])
    expect manager.send(Server.crops.story(crop)).count(it => it.event is :harvest_moved(_)) == 1
    expect signing.is_disabled("Sign the agreement")
      and signing.texts(css(".what")) == [two_weeks_later]

    // Going back doesn't let the first buyer repeat it unawares.
    first.back()
    expect first.is_disabled(confirm)

    second.click(look_again)
    expect preview(second)
      == ["140 crates in W12, W14 · Credit 140", "140 crates in W14, W16 · Credit 80"]
    second.click(confirm)
    expect offered(manager, crop, dubois) == Weekly.starting(week(14), [80, 0, 60])
  })
}

test "a move waits for a change to its own offer, even one that's undone, and for no other"
    with scenarios, test_tabs {
  play(() => {
    manager = signed_in("admin")
    ThreeFarms { crop, dubois, beta, .. } = ThreeFarms.under_way(manager)
    tab = choose(joined("ann"), crop, dubois, "2 weeks", "Later")
    sign_now(manager, crop, beta)
    talk = Talk { channel: :call, day: march(1), note: "A cold spring." }
    manager.send(Server.approaches.record_talk(crop, dubois, talk, none))
    wait(3s)
    expect not tab.is_disabled(confirm) and preview(tab)[1] == "140 crates in W12, W14 · Credit 90"

    for count in [5, 80] { change_offer(manager, crop, dubois, 10, [count, 0, 60]) }
    wait(3s)
    expect tab.is_disabled(confirm) and tab.count(css(".what")) == 2
  })
}

test "a move that's chosen on Sunday and confirmed on Monday leaves that week"
    with scenarios, test_tabs {
  is_reloaded = each(false, true)
  play(() => {
    ThreeFarms { crop, dubois, .. } = ThreeFarms.under_way(signed_in("admin"))
    move_clock(325h + 58m)  // It's now 23:58 on the Sunday of week 10 in France.
    ann = joined("ann")
    tab = choose(ann, crop, dubois, "1 week", "Later")
    expect preview(tab)[1] == "140 crates in W11, W13 · Credit 60"
    wait(3m)
    if is_reloaded { tab.reload() }
    expect preview(tab) == ["60 crates in W12 · Credit 60", "60 crates in W13 · Credit 60"]
    tab.click(confirm)
    expect tab.texts(css(".what"))[0]
      == "ann changed the offer from Ferme Dubois: 60 crates moved 1 week later, from W12 to W13."
  })
}

// Serres de la Loire's offer is moved under a signing screen that has 50 typed in its first week.
fn move_under_a_signing() {
  manager = signed_in("admin")
  crop = crop_named(manager, "Strawberries")
  signing = manager.open_tab("/crops/{crop}/offers/sample-loire/sign")
  expect signing.texts(css(".week-fields b")) == List.filled_by(9, i => "W{17 + i}")
  signing.type(week_field(17), "50")
  tab = choose(joined("ann"), crop, "sample-loire", "1 week", "Later")
  tab.click(confirm)
  wait(3s)
  signing.click(look_again)
  expect signing.texts(css(".week-fields b")) == List.filled_by(10, i => "W{17 + i}")
  expect figures(signing)[0] == "50" and signing.is_disabled("Sign the agreement")
  expect signing.texts(css(".week-fields > :first-child .field-error")) == ["Only 0 offered."]

  signing.type(week_field(17), "")
  signing.click("Sign the agreement")
  expect manager.send(Server.crops.get(crop)).source("sample-loire")?.agreed
    == Weekly.starting(week(18), [80, 120, 160, 200, 200, 200, 160, 120, 80])
  expect manager.send(Server.crops.story(crop))[0].event is :signed_out_of(1_320, 1_320, _)
}

test "a figure that's typed stays in its week when the harvest moves" with scenarios, test_tabs {
  play(() => {
    signed_in("admin").send(Server.sample.load())
    move_under_a_signing()
  })
}

test "an offer that an earlier release saved can be moved" with scenarios, test_tabs {
  play_whole_book(() => move_under_a_signing())
}

test "the largest offer that can move goes to the last week, and back" with scenarios, test_tabs {
  set_time_limit(2m)
  play(() => {
    manager = signed_in("admin")
    crop = add_crop(manager, "Potatoes", 9, [99_999; 53])
    grower = add_offer(manager, crop, "Vast", 9, [99_999; 104])
    for (which_way, first) in [("Later", 10), ("Earlier", 9)] {
      tab = choose(manager, crop, grower, "1 week", which_way)
      expect preview(tab)[1].ends_with(if first == 10 { "5,199,948" } else { "5,299,947" })
      tab.click(confirm)
      expect tab.texts(css(".what"))[0].contains("10,399,896 crates moved 1 week")
      expect offered(manager, crop, grower) == Weekly.starting(week(first), [99_999; 104])
    }
  })
}
