import test_tabs { css }
import server/scenarios { kill, start }
import ./account { joined, signed_in }
import ./agreements
import ./crops
import ./helpers { amend_now, revision_of, TwoFarms, typed }
import ./main { play }

test "an amendment that isn't allowed is refused, and changes nothing" with scenarios {
  play(() => {
    (manager, ann) = (signed_in("admin"), joined("ann"))
    TwoFarms { crop, martin, dubois } = TwoFarms.with_late_harvest(manager)
    before = manager.send(Server.crops.get(crop))
    expect amend_now(ann, crop, martin, 10, [100, 100, 60]) fails e and e.kind is :forbidden
    expect amend_now(manager, crop, martin, 10, [100, 80, 61]) fails e
      and e.message == "That's more than the 60 offered in W12."
    expect amend_now(manager, crop, martin, 10, [0, 0, 0, 0]) fails e
      and e.message == "To cut everything, end the agreement instead."
    expect amend_now(manager, crop, martin, 10, [30, 80, 60], can_still_supply: none) fails e
      and e.message.contains("whether they can still supply")
    expect amend_now(manager, crop, dubois, 11, [30]) fails e
      and e.message == "There's no agreement to amend."

    for reason in [`,"reason":""`, `,"reason":" "`, ""] {
      reply = manager.post(
        "/_calls/agreements/amend",
        """
          \{"crop_id":"{crop}","grower_id":"{martin}","revision":{before.revision},
          "crates":[\{"week":2984,"crates":30}],"can_still_supply":true{reason}}
          """,
      )
      expect reply.status() == 400 and reply.contains("reason")
    }

    expect manager.send(Server.crops.get(crop)) == before
  })
}

test "an amendment that changes nothing records nothing" with scenarios {
  play(() => {
    manager = signed_in("admin")
    TwoFarms { crop, martin, .. } = TwoFarms.with_late_harvest(manager)
    before = (manager.send(Server.crops.get(crop)), manager.send(Server.crops.story(crop)))
    same = typed(8, [5, 0, 100, 80, 60])  // Week 8 is over.
    expect not manager.send(
      Server.agreements.amend(crop, martin, revision_of(manager, crop), same, "Frost", false)
    )
    expect (manager.send(Server.crops.get(crop)), manager.send(Server.crops.story(crop))) == before
  })
}

test "if the grower can't supply a cut, the offer drops in just the cut weeks"
    with scenarios, test_tabs {
  can_still_supply = each(false, true)
  play(() => {
    manager = signed_in("admin")
    farms = TwoFarms.with_late_harvest(manager)
    amend_now(
      manager,
      farms.crop,
      farms.martin,
      10,
      [30, 80, 0, 5],
      can_still_supply: can_still_supply,
    )
    kill()
    start([])
    (offered, outcome): (List<Int>, Text) = if can_still_supply {
      ([150, 150, 60, 45], "stayed as it was")
    } else {
      ([30, 150, 0, 45], "dropped to match what was cut")
    }

    expect farms.crates(manager, farms.martin) == (offered, [30, 80, 0, 5])
    tab = manager.open_tab("/crops/{farms.crop}?part=history")
    expect tab.texts(css(".what"))[0]
      == "Manager amended the agreement with Ferme Martin: W10 from 100 to 30, W12 from 60 to 0, W13 from 0 to 5. The offer {outcome}."
    expect tab.texts(css("blockquote")) == ["Frost"]
  })
}
