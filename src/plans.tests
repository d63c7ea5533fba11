import server/scenarios { wait }
import ./account { joined, signed_in }
import ./helpers { add_crop, typed }
import ./main { play }

test "only a manager adds, changes or removes a crop" with scenarios {
  play(() => {
    (manager, ann) = (signed_in("admin"), joined("ann"))
    id = add_crop(manager, "Strawberries", 10, [50, 60])
    saved = manager.send(Server.plans.form(id))
    more = Edit.of(saved, PlanForm { ..saved, need: typed(10, [70]) })
    expect add_crop(ann, "Leeks", 10, [5]) fails e and e.message.contains("Only a manager")
    expect ann.send(Server.plans.update(id, more)) fails e and e.kind is :forbidden
    expect ann.send(Server.plans.remove(id, Seen.of(1))) fails e and e.kind is :forbidden

    expect manager.send(Server.plans.update(id, more)).need == typed(10, [70])
    expect manager.send(Server.plans.update(id, more)) fails e and e.code == "changed_elsewhere"
    expect manager.send(Server.plans.remove(id, Seen.of(1))) fails e
      and e.code == "changed_elsewhere"
    manager.send(Server.plans.remove(id, Seen.of(2)))
    expect manager.send(Server.plans.form(id)) fails e and e.kind is :not_found
  })
}

test "a season can't be over already, too long, too far off, or planned twice" with scenarios {
  play(() => {
    manager = signed_in("admin")
    expect add_crop(manager, "Leeks", 7, [5, 5]) fails e and e.message.contains("one coming week")
    expect add_crop(manager, "Leeks", 9, [5; 54]) fails e and e.message.contains("a year at most")
    expect add_crop(manager, "Leeks", 114, [5]) fails e and e.message.contains("two years ahead")
    _ = add_crop(manager, "Leeks", 9, [5; 53])
    expect add_crop(manager, "LEEKS", 61, [5]) fails e
      and e.message.contains("already has a season")
    _ = add_crop(manager, "Leeks", 62, [5])
  })
}

test "a week that's over drops out of the form, and can't be changed" with scenarios {
  play(() => {
    id = add_crop(signed_in("admin"), "Leeks", 9, [10, 20, 30])
    wait(168h)
    manager = signed_in("admin")
    saved = manager.send(Server.plans.form(id))
    expect saved.need == typed(10, [20, 30])
    rewritten = Edit.of(saved, PlanForm { ..saved, need: typed(9, [99, 20, 30]) })
    expect manager.send(Server.plans.update(id, rewritten)) == saved
    manager.send(Server.plans.remove(id, Seen.of(1)))  // Nothing changed, so nor did the revision.
  })
}
