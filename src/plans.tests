import test_tabs { BrowserTab, css }
import server/scenarios { TestClient, wait }
import ./account { joined, signed_in }
import ./books { add_half_signed_crop }
import ./crops
import ./helpers { add_crop, fill_run, typed, week_field }
import ./main { play }

test "only a manager adds, changes or removes a crop" with scenarios {
  play(() => {
    (manager, ann) = (signed_in("admin"), joined("ann"))
    id = add_crop(manager, "Strawberries", 10, [50, 60])
    saved = manager.send(Server.plans.form(id))
    more = Edit.of(saved, PlanForm { ..saved, need: typed(10, [70]) })
    expect add_crop(ann, "Leeks", 10, [5]) fails e and e.message.contains("Only a manager")
    expect ann.send(Server.plans.update(id, more)) fails e and e.kind is :forbidden
    expect ann.send(Server.plans.repeat(id)) fails e and e.kind is :forbidden
    expect ann.send(Server.plans.remove(id, Seen.of(1))) fails e and e.kind is :forbidden

    expect manager.send(Server.plans.update(id, more)).need == typed(10, [70])
    expect manager.send(Server.plans.update(id, more)) fails e and e.code == "changed_elsewhere"
    expect manager.send(Server.plans.remove(id, Seen.of(1))) fails e
      and e.code == "changed_elsewhere"
    manager.send(Server.plans.remove(id, Seen.of(2)))
    expect manager.send(Server.plans.form(id)) fails e and e.kind is :not_found
  })
}

test "a season can't be over already, too long, too far off, or planned twice" with scenarios {
  play(() => {
    manager = signed_in("admin")
    expect add_crop(manager, "Leeks", 7, [5, 5]) fails e and e.message.contains("one coming week")
    expect add_crop(manager, "Leeks", 9, [5; 54]) fails e and e.message.contains("a year at most")
    expect add_crop(manager, "Leeks", 114, [5]) fails e and e.message.contains("two years ahead")
    _ = add_crop(manager, "Leeks", 9, [5; 53])
    expect add_crop(manager, "LEEKS", 61, [5]) fails e
      and e.message.contains("already has a season")
    _ = add_crop(manager, "Leeks", 62, [5])
  })
}

test "a week that's over drops out of the form, and can't be changed" with scenarios {
  play(() => {
    id = add_crop(signed_in("admin"), "Leeks", 9, [10, 20, 30])
    wait(168h)
    manager = signed_in("admin")
    saved = manager.send(Server.plans.form(id))
    expect saved.need == typed(10, [20, 30])
    rewritten = Edit.of(saved, PlanForm { ..saved, need: typed(9, [99, 20, 30]) })
    expect manager.send(Server.plans.update(id, rewritten)) == saved
    manager.send(Server.plans.remove(id, Seen.of(1)))  // Nothing changed, so nor did the revision.
  })
}

// ## Through the page

test "a manager fills runs of weeks, adjusts one, and adds the crop" with scenarios, test_tabs {
  play(() => {
    tab = signed_in("admin").open_tab("/new-crop")
    tab.type("Crop", "Melons")
    fill_run(tab, 11, 12, 40)
    fill_run(tab, 9, 9, 10)
    fill_run(tab, 14, 12, 25)
    tab.type(week_field(13), "")
    expect tab.is_visible("100 crates in all")

    tab.type("Crates a week", "7")
    expect tab.is_disabled("Add the crop") and tab.is_visible("Press Fill to use 7, or clear it.")
    tab.type("Crates a week", "")
    tab.type(week_field(10), "-3")
    tab.click("Add the crop")
    expect tab.is_visible("Enter a whole number of crates, up to 99,999.")
    tab.type(week_field(10), "0")
    tab.click("Add the crop")
    expect tab.texts(css(".need-line b")) == ["10", "40", "25", "25"]
    expect tab.is_visible("W9, W11–W12, W14")
  })
}

test "a buyer isn't offered the need, and is told why at its address" with scenarios, test_tabs {
  play(() => {
    id = add_crop(signed_in("admin"), "Leeks", 9, [10, 20])
    tab = joined("ann").open_tab("/crops/{id}")
    expect not tab.is_visible("Change the need") and not tab.is_visible("Plan next year")
    tab.visit(each("/new-crop", "/crops/{id}/need"))
    expect tab.is_visible("Only a manager can set the crates wanted.")
  })
}

test "next year starts with the same need and offers, and nothing signed"
    with scenarios, test_tabs {
  play(() => {
    manager = signed_in("admin")
    id = add_half_signed_crop(manager)
    tab = manager.open_tab("/crops/{id}")
    tab.click("Plan next year")
    tab.click("Copy the season")
    expect tab.is_visible("Strawberries (28 Feb 2028)") and tab.is_visible("28 Feb to 26 Mar 2028")
    expect manager.send(Server.crops.get(id)).name == "Strawberries (1 Mar 2027)"
    expect tab.texts(css(".need-line b")) == ["100", "100", "100", "100"]
    expect tab.texts(css(".credit b")) == ["150", "70"]
    expect tab.texts(css(".ranking .badge")) == ["To approach", "To approach"]
    expect manager.send(Server.crops.get(id)).outlook().shortage() == 210
    expect manager.send(Server.plans.repeat(id)) fails e
      and e.message.contains("already has a season")
  })
}
