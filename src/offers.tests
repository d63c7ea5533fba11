import server/scenarios
import ./account { joined, signed_in }
import ./helpers { add_crop, add_offer, change_offer, typed }
import ./main { play }
import ./plans

test "an offer's form covers the season, and any weeks outside it" with scenarios {
  play(() => {
    (ann, crop) = (joined("ann"), add_crop(signed_in("admin"), "Leeks", 10, [50, 50, 50]))
    grower = add_offer(ann, crop, "Bel Air", 12, [7, 8])
    cells_now = ann.send(Server.offers.form(crop, grower)).crates
    expect cells_now.map(cell => cell.crates else 0) == [0, 0, 7, 8]
  })
}

test "a grower has one offer for a crop, and both have to be in the book" with scenarios {
  play(() => {
    (manager, ann) = (signed_in("admin"), joined("ann"))
    crop = add_crop(manager, "Leeks", 10, [50])
    grower = add_offer(ann, crop, "Bel Air", 10, [7])
    expect ann.send(Server.offers.add(crop, grower, TermsForm {})) fails e
      and e.message == "Bel Air already has an offer for Leeks."
    expect ann.send(Server.offers.add("gone", grower, TermsForm {})) fails e
      and e.kind is :not_found
    expect ann.send(Server.offers.add(crop, "gone", TermsForm {})) fails e and e.kind is :not_found
    expect manager.send(Server.plans.remove(crop, Seen.of(2))) fails e
      and e.message.contains("Growers have made offers")
  })
}

test "one buyer's change to an offer doesn't overwrite another's" with scenarios {
  play(() => {
    (ann, bo) = (joined("ann"), joined("bo"))
    crop = add_crop(signed_in("admin"), "Leeks", 10, [50])
    grower = add_offer(ann, crop, "Bel Air", 10, [7])
    opened = ann.send(Server.offers.form(crop, grower))
    change_offer(bo, crop, grower, 10, [8])
    late = Edit.of(opened, TermsForm { crates: typed(10, [9]) })
    expect ann.send(Server.offers.update(crop, grower, late)) fails e
      and e.code == "changed_elsewhere"
    expect ann.send(Server.offers.form(crop, grower)).crates == typed(10, [8])
  })
}
