import calls { Edit }
import tasks
import test_tabs { css }
import server/scenarios { kill, start, wait }
import ./account { joined, signed_in }
import ./agreements
import ./crops
import ./helpers { amend_now, revision_of, TwoFarms, typed }
import ./main { play }
import ./offers { TermsForm }
import ./people { invited }

test "an amendment that isn't allowed is refused, and changes nothing" with scenarios {
  play(() => {
    (manager, ann) = (signed_in("admin"), joined("ann"))
    TwoFarms { crop, martin, dubois } = TwoFarms.with_late_harvest(manager)
    before = manager.send(Server.crops.get(crop))
    expect amend_now(ann, crop, martin, 10, [100, 100, 60]) fails e and e.kind is :forbidden
    expect amend_now(manager, crop, martin, 10, [100, 80, 61]) fails e
      and e.message == "That's more than the 60 offered in W12."
    expect amend_now(manager, crop, martin, 10, [0, 0, 0, 0]) fails e
      and e.message == "To cut everything, end the agreement instead."
    expect amend_now(manager, crop, martin, 10, [30, 80, 60], can_still_supply: none) fails e
      and e.message.contains("whether they can still supply")
    expect amend_now(manager, crop, dubois, 11, [30]) fails e
      and e.message == "There's no agreement to amend."

    for reason in [`,"reason":""`, `,"reason":" "`, ""] {
      reply = manager.post(
        "/_calls/agreements/amend",
        """
          \{"crop_id":"{crop}","grower_id":"{martin}","revision":{before.revision},
          "crates":[\{"week":2984,"crates":30}],"can_still_supply":true{reason}}
          """,
      )
      expect reply.status() == 400 and reply.contains("reason")
    }

    expect manager.send(Server.crops.get(crop)) == before
  })
}

test "an amendment that changes nothing records nothing" with scenarios {
  play(() => {
    manager = signed_in("admin")
    TwoFarms { crop, martin, .. } = TwoFarms.with_late_harvest(manager)
    before = (manager.send(Server.crops.get(crop)), manager.send(Server.crops.story(crop)))
    same = typed(8, [5, 0, 100, 80, 60])  // Week 8 is over.
    expect not manager.send(
      Server.agreements.amend(crop, martin, revision_of(manager, crop), same, "Frost", false)
    )
    expect (manager.send(Server.crops.get(crop)), manager.send(Server.crops.story(crop))) == before
  })
}

test "if the grower can't supply a cut, the offer drops in just the cut weeks"
    with scenarios, test_tabs {
  can_still_supply = each(false, true)
  play(() => {
    manager = signed_in("admin")
    farms = TwoFarms.with_late_harvest(manager)
    amend_now(
      manager,
      farms.crop,
      farms.martin,
      10,
      [30, 80, 0, 5],
      can_still_supply: can_still_supply,
    )
    kill()
    start([])
    (offered, outcome): (List<Int>, Text) = if can_still_supply {
      ([150, 150, 60, 45], "stayed as it was")
    } else {
      ([30, 150, 0, 45], "dropped to match what was cut")
    }

    expect farms.crates(manager, farms.martin) == (offered, [30, 80, 0, 5])
    tab = manager.open_tab("/crops/{farms.crop}?part=history")
    expect tab.texts(css(".what"))[0]
      == "Manager amended the agreement with Ferme Martin: W10 from 100 to 30, W12 from 60 to 0, W13 from 0 to 5. The offer {outcome}."
    expect tab.texts(css("blockquote")) == ["Frost"]
  })
}

test "of an amendment, a signing and a cut in the offer, none that clash are both saved"
    with scenarios {
  set_time_limit(5m)
  delays = [each(0ms, 1ms, 2ms), each(0ms, 1ms, 2ms), each(0ms, 1ms, 2ms)]
  play(() => {
    people = [signed_in("admin"), invited("bo", :manager).0, joined("ann")]
    farms = TwoFarms.part_signed(people[0])
    TwoFarms { crop, martin, dubois } = farms
    (opened, saved) =
      (revision_of(people[0], crop), people[2].send(Server.offers.form(crop, martin)))
    smaller = Edit.of(saved, TermsForm { ..saved, crates: typed(10, [150, 80, 60]) })
    more = Server.agreements.amend(crop, martin, opened, typed(10, [100, 100, 60]), "More", none)
    [is_amended, is_signed, is_cut] = simulate(only: [], () => tasks.map_index(3, i => {
      wait(delays[i])
      reply = match i {
        0 => people[0].post_call(more)
        1 => people[1].post_call(Server.agreements.sign(crop, dubois, opened, typed(11, [20])))
        else => people[2].post_call(Server.offers.update(crop, martin, smaller))
      }

      reply.status() == 200
    })) else panic("there were three calls")

    // A signing leaves room for the cut, but an amendment doesn't.
    expect is_amended != is_cut and not (is_amended and is_signed)
    expect farms.crates(people[0], martin)
      == if is_amended {
        ([150, 150, 60, 0], [100, 100, 60, 0])
      } else {
        ([150, 80, 60, 0], [100, 80, 60, 0])
      }

    expect farms.crates(people[0], dubois).1 == [0, if is_signed { 20 } else { 0 }, 0, 0]
  })
}

test "an amendment is saved once, through a crash, a failing disk or a restart" with scenarios {
  play(() => {
    manager = signed_in("admin")
    farms = TwoFarms.part_signed(manager)
    TwoFarms { crop, martin, .. } = farms
    opened = revision_of(manager, crop)
    frost = Server.agreements.amend(crop, martin, opened, typed(10, [30, 80, 60]), "Frost", false)
    same_call = manager.with_header("idempotency-key", "amending")
    _ = simulate(() => same_call.post_call(frost))
    expect same_call.send(frost)
    kill()
    start([])
    expect same_call.send(frost)
    expect farms.crates(manager, martin) == ([30, 150, 60, 0], [30, 80, 60, 0])
    expect manager.send(Server.crops.changes_since(crop, opened.value)).size == 1
  })
}
