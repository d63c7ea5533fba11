import tasks
import test_tabs { css }
import server/scenarios { anonymous, kill, move_clock, start, TestClient, wait }
import ../share/prices
import ../share/weekly { Weekly }
import ./account { joined, signed_in }
import ./agreements
import ./approaches
import ./book { Profile, Talk }
import ./crops
import ./dossiers
import ./growers
import ./helpers {
  add_crop, add_offer, march, move_now, revision_of, seen_offer, shift_by, sign_now, sign_part,
  typed, week,
}
import ./main { play }
import ./offers { TermsForm }
import ./plans

// Strawberries need 100 crates in each of weeks 10 to 14, and Martin is signed for the first two.
// Dubois is being negotiated, and offers 80 in week 10 and 60 in week 12. Petit offers 90 in
// week 14.
data Spring { crop: Text, martin: Text, dubois: Text, petit: Text }

fn Spring.start(manager: TestClient) -> Spring {
  crop = add_crop(manager, "Strawberries", 10, [100; 5])
  martin = add_offer(manager, crop, "Ferme Martin", 10, [100, 100])
  sign_now(manager, crop, martin)
  dubois = manager.send(Server.growers.add(Profile { name: "Ferme Dubois" }))
  terms = TermsForm { crates: typed(10, [80, 0, 60]), price: prices.typed(20) }
  manager.send(Server.offers.add(crop, dubois, terms))
  manager.send(Server.approaches.move(seen_offer(manager, crop, dubois), :negotiating))
  Spring { petit: add_offer(manager, crop, "Ferme Petit", 14, [90]), crop, martin, dubois }
}

fn offered(reader: TestClient, crop: Str, grower: Str) -> Weekly {
  reader.send(Server.dossiers.get(crop, grower)).offered
}

fn credit(reader: TestClient, crop: Str, grower: Str) -> Int {
  reader.send(Server.crops.get(crop)).outlook().credit(offered(reader, crop, grower))
}

test "a move changes the weeks, and nothing else about the offer" with scenarios {
  (offset, first, expected_credit) = each((2, 12, 140), (-1, 9, 0), (5, 15, 0), (12, 22, 0))
  play(() => {
    (manager, ann) = (signed_in("admin"), joined("ann"))
    Spring { crop, dubois, .. } = Spring.start(manager)
    talk = Talk { channel: :call, day: march(1), note: "A cold spring." }
    manager.send(Server.approaches.record_talk(crop, dubois, talk, march(9)))
    move_now(ann, crop, dubois, offset)
    dossier = ann.send(Server.dossiers.get(crop, dubois))
    expect dossier.offered == Weekly.starting(week(first), [80, 0, 60])
    expect dossier.stage is :negotiating and dossier.price == 20
    expect dossier.buyer == "Manager" and dossier.follow_up == march(9)
    expect credit(ann, crop, dubois) == expected_credit
    expect ann.send(Server.crops.get(crop)).outlook().shortage() == 300
  })
}

test "a move that can't be made is refused with the reason, and changes nothing" with scenarios {
  play(() => {
    (manager, ann) = (signed_in("admin"), joined("ann"))
    Spring { crop, martin, dubois, petit } = Spring.start(manager)
    ann.send(Server.approaches.refuse(seen_offer(ann, crop, petit), "No."))
    unasked = add_offer(ann, crop, "Unasked", 10, [])
    distant = add_offer(ann, crop, "Distant", 9 + 103, [1, 1])
    before = (ann.send(Server.crops.get(crop)), ann.send(Server.crops.story(crop)))

    expect move_now(ann, crop, dubois, -2) fails e
      and e.message == "That would put crates in W8, which is over."
    expect move_now(ann, crop, petit, 1) fails e and e.message.contains("has refused")
    expect move_now(ann, crop, unasked, 1) fails e and e.message.contains("nothing to move")
    expect move_now(ann, crop, distant, 1) fails e and e.message.contains("two years ahead")
    expect move_now(manager, crop, martin, 1) fails e
      and e.message.contains("signed for 100 in W10")

    seen = seen_offer(ann, crop, dubois)
    expect anonymous().send(Server.offers.move_harvest(seen, shift_by(1))) fails e
      and e.kind is :signed_out
    for weeks in ["0", "1.5", "13", "-1"] {
      reply = ann.post(
        "/_calls/offers/move_harvest",
        """
          \{"seen":\{"crop_id":"{crop}","grower_id":"{dubois}","version":"{seen.value.version}"},
          "shift":\{"direction":"later","weeks":{weeks}}}
          """,
      )
      expect reply.status() == 400
      expect reply.contains(if weeks == "1.5" { "whole number" } else { "from 1 to 12 weeks" })
    }

    expect (ann.send(Server.crops.get(crop)), ann.send(Server.crops.story(crop))) == before
  })
}

test "a signed offer moves if it still covers its agreement, which stays" with scenarios {
  play(() => {
    (manager, ann) = (signed_in("admin"), joined("ann"))
    Spring { crop, dubois, .. } = Spring.start(manager)
    sign_part(manager, crop, dubois, 12, [50])
    move_now(ann, crop, dubois, 2)
    source = ann.send(Server.crops.get(crop)).source(dubois) else panic("they have an offer")
    expect source.stage is :signed and source.agreed == Weekly.starting(week(12), [50])
    expect source.offered == Weekly.starting(week(12), [80, 0, 60])
  })
}

test "a week that's over stays as it was, and is in next year's copy" with scenarios, test_tabs {
  play(() => {
    Spring { crop, dubois, .. } = Spring.start(signed_in("admin"))
    seen = seen_offer(signed_in("admin"), crop, dubois)
    move_clock(2 * 168h)
    manager = signed_in("admin")
    manager.send(Server.offers.move_harvest(seen, shift_by(1)))
    expect offered(manager, crop, dubois) == Weekly.starting(week(13), [60])
    expect credit(manager, crop, dubois) == 60
    expect offered(manager, manager.send(Server.plans.repeat(crop)), dubois)
      == Weekly.starting(week(10) + 52, [80, 0, 0, 60])
    expect manager.open_tab("/crops/{crop}?part=history").texts(css(".what"))[0]
      == "Manager changed the offer from Ferme Dubois: 60 crates moved 1 week later, from W12 to W13."
  })
}

test "a move is saved once, through a crash, a failing disk or a restart" with scenarios {
  play(() => {
    manager = signed_in("admin")
    Spring { crop, dubois, .. } = Spring.start(manager)
    opened = manager.send(Server.crops.get(crop)).revision
    move = Server.offers.move_harvest(seen_offer(manager, crop, dubois), shift_by(2))
    same_call = manager.with_header("idempotency-key", "moving")
    _ = simulate(() => same_call.post_call(move))
    same_call.send(move)
    kill()
    start([])
    same_call.send(move)

    // Without its key, the same request is stopped.
    expect manager.post_call(move).contains("changed_elsewhere")
    expect offered(manager, crop, dubois) == Weekly.starting(week(12), [80, 0, 60])
    expect manager.send(Server.crops.changes_since(crop, opened)).size == 1
  })
}

test "of two moves and a signing of one offer at once, exactly one is saved" with scenarios {
  set_time_limit(5m)
  delays = [each(0ms, 1ms, 2ms), each(0ms, 1ms, 2ms), each(0ms, 1ms, 2ms)]
  play(() => {
    people = [joined("ann"), joined("bo"), signed_in("admin")]
    Spring { crop, dubois, .. } = Spring.start(people[2])
    (seen, opened) = (seen_offer(people[0], crop, dubois), revision_of(people[2], crop))
    is_saved = simulate(only: [], () => tasks.map_index(3, i => {
      wait(delays[i])
      reply = if i < 2 {
        people[i].post_call(Server.offers.move_harvest(seen, shift_by(i + 1)))
      } else {
        people[i].post_call(Server.agreements.sign(crop, dubois, opened, typed(12, [60])))
      }

      expect reply.status() == 200 or reply.contains("changed_elsewhere")
      reply.status() == 200
    }))

    expect is_saved.count(it => it) == 1
    first = if is_saved[0] { 11 } else if is_saved[1] { 12 } else { 10 }
    expect offered(people[0], crop, dubois) == Weekly.starting(week(first), [80, 0, 60])
    expect people[0].send(Server.crops.changes_since(crop, opened.value)).size == 1
  })
}
