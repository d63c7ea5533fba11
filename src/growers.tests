import test_tabs { css }
import server/scenarios { anonymous, TestClient }
import ./account { joined, signed_in }
import ./helpers {
  add_crop, add_offer, crop_named, grower_named, offered, play_doubled_book, rename_grower,
  sign_now, typed,
}
import ./main { play }
import ./offers { TermsForm }

test "a grower isn't listed twice in one town, however it's spelled" with scenarios {
  play(() => {
    (ann, bo) = (joined("ann"), joined("bo"))
    _ = ann.send(Server.growers.add(Profile { name: "Ferme Étoile", town: "Vertou" }))
    again = Server.growers.add(Profile { name: " ferme étoile", town: "VERTOU" })
    expect bo.send(again) fails e and e.message == "Ferme Étoile is already in the book."
    _ = bo.send(Server.growers.add(Profile { name: "Ferme Étoile", town: "Clisson" }))
    expect ann.send(Server.growers.list()).size == 2
    expect anonymous().send(Server.growers.list()) fails e and e.kind is :signed_out
  })
}

test "a phone's apostrophe or a second space doesn't make a new grower" with scenarios {
  play(() => {
    ann = joined("ann")
    _ = ann.send(Server.growers.add(Profile { name: "Vergers de l'Erdre" }))
    again = Profile { name: each("Vergers de l’Erdre", "Vergers  de l'Erdre") }
    expect ann.send(Server.growers.add(again)) fails e and e.message.contains("already in the book")
  })
}

fn add_of(buyer: TestClient, name: Str, town: Str) -> Text {
  buyer.send(Server.growers.add(Profile { name, town }))
}

test "accents, spaces, dashes and apostrophes don't make a new grower" with scenarios {
  play(() => {
    ann = joined("ann")
    _ = add_of(ann, "Ferme de l'Épine", "Saint-Herblain")
    _ = add_of(ann, "Cœur Bel-Air", "Vertou")
    doubles: List<(Text, Text)> = [
      ("FERME DE L'EPINE", "Saint-Herblain"), ("Ferme de l' Épine", "Saint-Herblain"),
      ("Ferme de l´Epine", "Saint-Herblain"), ("Ferme de l'Épine", "Saint Herblain"),
      ("Coeur Bel - Air", "Vertou"), ("Cœur Bel—Air", "Vertou"),
    ]

    for i, (name, town) in doubles {
      expect add_of(ann, name, town) fails e and e.message.ends_with("is already in the book.")
      other = add_of(ann, "Other {i}", town)
      expect rename_grower(ann, other, name) fails e and e.message.contains("already in the book")
    }

    for town in ["Clisson", "St-Herblain", ""] { _ = add_of(ann, "Ferme de l'Epine", town) }
    expect ann.send(Server.growers.list()).count(it => it.name == "Ferme de l'Epine") == 3
  })
}

test "namesakes are ranked with their towns, however they're spelled" with scenarios, test_tabs {
  play(() => {
    (ann, crop) = (joined("ann"), add_crop(signed_in("admin"), "Strawberries", 10, [100]))
    first = add_of(ann, "Ferme de l'Épine", "Saint-Herblain")
    second = add_of(ann, "Ferme de l'Epine", "Clisson")
    ann.send(Server.offers.add(crop, first, TermsForm { crates: typed(10, [9]) }))
    ann.send(Server.offers.add(crop, second, TermsForm { crates: typed(10, [8]) }))
    expect ann.open_tab("/crops/{crop}").texts(css(".ranking .summary a"))
      == ["Ferme de l'Épine (Saint-Herblain)", "Ferme de l'Epine (Clisson)"]
  })
}

test "doubles that are already in the book stay and can be edited, but get no third"
    with scenarios, test_tabs {
  play_doubled_book(() => {
    manager = signed_in("admin")
    crop = crop_named(manager, "Strawberries")
    for (name, crates) in [("Les Chênes", 30), ("les chenes", 20)] {
      id = grower_named(manager, name)
      tab = manager.open_tab("/growers/{id}/edit")
      tab.type("Phone", "06 39 98 00 {crates}")
      tab.click("Save")
      expect tab.is_visible("06 39 98 00 {crates}") and offered(manager, crop, id) == [(10, crates)]
    }

    expect add_of(manager, "LES-CHÊNES", "Vertou") fails e
      and e.message.contains("already in the book")
  })
}

test "the growers are listed by name, and can be searched" with scenarios, test_tabs {
  play(() => {
    ann = joined("ann")
    _ = ann.send(Server.growers.add(Profile { name: "Val Fleuri", town: "Vertou", distance: 8 }))
    _ = ann.send(Server.growers.add(Profile { name: "Bel Air", town: "Clisson" }))
    tab = ann.open_tab("/growers")
    expect tab.texts(css("tbody .row-link")) == ["Bel Air", "Val Fleuri"]
    tab.type(css("input[type=search]"), "vertou")
    expect tab.texts(css("tbody .row-link")) == ["Val Fleuri"] and tab.is_visible("8 km")
  })
}

test "a buyer adds a grower, corrects them, and removes them" with scenarios, test_tabs {
  play(() => {
    tab = joined("ann").open_tab("/growers")
    tab.click("Add a grower")
    tab.type("Farm", "Bel Air")
    tab.type("Town", "Vertou")
    tab.type("Distance in km", "9000")
    tab.click("Add the grower")
    expect tab.is_visible("Enter a distance from 0 to 2,000 km.")
    tab.type("Distance in km", "9")
    tab.click("Add the grower")
    expect tab.is_visible("Vertou, 9\u{a0}km away") and tab.is_visible("Added by ann")

    tab.click("Edit")
    tab.type("Phone", "06 39 98 00 01")
    tab.click("Save")
    expect tab.attribute("06 39 98 00 01", "href") == "tel:0639980001"
    tab.click("Remove this grower")
    tab.click("Remove")
    expect tab.address() == "/growers" and tab.is_visible("There are no growers in the book yet.")
  })
}

test "a phone number with a country code can be dialed" with scenarios, test_tabs {
  play(() => {
    ann = joined("ann")
    id = ann.send(Server.growers.add(Profile { name: "Bel Air", phone: "+33 6 39 98 00 01" }))
    tab = ann.open_tab("/growers/{id}")
    expect tab.attribute("+33 6 39 98 00 01", "href") == "tel:+33639980001"
  })
}

test "a grower's screen has their offers, which keep them in the book" with scenarios, test_tabs {
  play(() => {
    (manager, ann) = (signed_in("admin"), joined("ann"))
    (leeks, kale) = (add_crop(manager, "Leeks", 10, [50, 50]), add_crop(manager, "Kale", 10, [5]))
    id = add_offer(ann, leeks, "Bel Air", 10, [70, 8])
    ann.send(Server.offers.add(kale, id, TermsForm { crates: typed(10, [4]) }))
    sign_now(manager, kale, id)

    tab = ann.open_tab("/growers")
    expect tab.is_visible("Kale, Leeks")
    tab.click("Bel Air")
    expect tab.texts(css(".summary small")) == ["4 crates in W10", "78 crates in W10–W11"]
    expect tab.texts(css(".credit b")) == ["58"] and not tab.is_visible("Remove this grower")
    expect ann.send(Server.growers.remove(id, Seen.of(Profile { name: "Bel Air" }))) fails e
      and e.message.contains("stays in the book")
  })
}
