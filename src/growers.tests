import tasks
import test_tabs { css }
import server/backend
import server/saved_state
import server/scenarios { anonymous, TestClient, wait }
import ./account { joined, signed_in }
import ./helpers {
  add_crop, add_grower, add_offer, by_week, crop_named, grower_named, offered, play_doubled_book,
  rename_grower, sign_now, typed,
}
import ./main { play }
import ./offers { TermsForm }

test "a grower isn't listed twice in one town, however it's spelled" with scenarios {
  play(() => {
    (ann, bo) = (joined("ann"), joined("bo"))
    _ = ann.send(Server.growers.add(Profile { name: "Ferme Étoile", town: "Vertou" }))
    again = Server.growers.add(Profile { name: " ferme étoile", town: "VERTOU" })
    expect bo.send(again) fails e and e.message == "Ferme Étoile is already in the book."
    _ = bo.send(Server.growers.add(Profile { name: "Ferme Étoile", town: "Clisson" }))
    expect ann.send(Server.growers.list()).size == 2
    expect anonymous().send(Server.growers.list()) fails e and e.kind is :signed_out
  })
}

test "a phone's apostrophe or a second space doesn't make a new grower" with scenarios {
  play(() => {
    ann = joined("ann")
    _ = add_grower(ann, "Vergers de l'Erdre")
    again = Profile { name: each("Vergers de l’Erdre", "Vergers  de l'Erdre") }
    expect ann.send(Server.growers.add(again)) fails e and e.message.contains("already in the book")
  })
}

test "accents, spaces, dashes and apostrophes don't make a new grower" with scenarios {
  play(() => {
    ann = joined("ann")
    _ = add_grower(ann, "Ferme de l'Épine", town: "Saint-Herblain")
    _ = add_grower(ann, "Cœur Bel-Air", town: "Vertou")
    doubles: List<(Text, Text)> = [
      ("FERME DE L'EPINE", "Saint-Herblain"), ("Ferme de l' Épine", "Saint-Herblain"),
      ("Ferme de l´Epine", "Saint-Herblain"), ("Ferme de l'Épine", "Saint Herblain"),
      ("Coeur Bel - Air", "Vertou"), ("Cœur Bel—Air", "Vertou"),
    ]

    for i, (name, town) in doubles {
      expect add_grower(ann, name, town: town) fails e
        and e.message.ends_with("is already in the book.")
      other = add_grower(ann, "Other {i}", town: town)
      expect rename_grower(ann, other, name) fails e and e.message.contains("already in the book")
    }

    for town in ["Clisson", "St-Herblain", ""] {
      _ = add_grower(ann, "Ferme de l'Epine", town: town)
    }

    expect ann.send(Server.growers.list()).count(it => it.name == "Ferme de l'Epine") == 3
  })
}

test "namesakes are ranked with their towns, however they're spelled" with scenarios, test_tabs {
  play(() => {
    (ann, crop) = (joined("ann"), add_crop(signed_in("admin"), "Strawberries", 10, [100]))
    first = add_grower(ann, "Ferme de l'Épine", town: "Saint-Herblain")
    second = add_grower(ann, "Ferme de l'Epine", town: "Clisson")
    ann.send(Server.offers.add(crop, first, TermsForm { crates: typed(10, [9]) }))
    ann.send(Server.offers.add(crop, second, TermsForm { crates: typed(10, [8]) }))
    expect ann.open_tab("/crops/{crop}").texts(css(".ranking .summary a"))
      == ["Ferme de l'Épine (Saint-Herblain)", "Ferme de l'Epine (Clisson)"]
  })
}

test "doubles that are already in the book stay and can be edited, but get no third"
    with scenarios, test_tabs {
  play_doubled_book(() => {
    manager = signed_in("admin")
    crop = crop_named(manager, "Strawberries")
    for (name, crates) in [("Les Chênes", 30), ("les chenes", 20)] {
      id = grower_named(manager, name)
      tab = manager.open_tab("/growers/{id}/edit")
      tab.type("Phone", "06 39 98 00 {crates}")
      tab.click("Save")
      expect tab.is_visible("06 39 98 00 {crates}")
        and by_week(offered(manager, crop, id)) == [(10, crates)]
    }

    expect add_grower(manager, "LES-CHÊNES", town: "Vertou") fails e
      and e.message.contains("already in the book")
  })
}

test "the growers are listed by name, and can be searched" with scenarios, test_tabs {
  play(() => {
    ann = joined("ann")
    _ = ann.send(Server.growers.add(Profile { name: "Val Fleuri", town: "Vertou", distance: 8 }))
    _ = ann.send(Server.growers.add(Profile { name: "Bel Air", town: "Clisson" }))
    tab = ann.open_tab("/growers")
    expect tab.texts(css("tbody .row-link")) == ["Bel Air", "Val Fleuri"]
    tab.type(css("input[type=search]"), "vertou")
    expect tab.texts(css("tbody .row-link")) == ["Val Fleuri"] and tab.is_visible("8 km")
  })
}

test "a buyer adds a grower, corrects them, and removes them" with scenarios, test_tabs {
  play(() => {
    tab = joined("ann").open_tab("/growers")
    tab.click("Add a grower")
    tab.type("Farm", "Bel Air")
    tab.type("Town", "Vertou")
    tab.type("Distance in km", "9000")
    tab.click("Add the grower")
    expect tab.is_visible("Enter a distance from 0 to 2,000 km.")
    tab.type("Distance in km", "9")
    tab.click("Add the grower")
    expect tab.is_visible("Vertou, 9\u{a0}km away") and tab.is_visible("Added by ann")

    tab.click("Edit")
    tab.type("Phone", "06 39 98 00 01")
    tab.click("Save")
    expect tab.attribute("06 39 98 00 01", "href") == "tel:0639980001"
    tab.click("Remove this grower")
    tab.click("Remove")
    expect tab.address() == "/growers" and tab.is_visible("There are no growers in the book yet.")
  })
}

test "a phone number with a country code can be dialed" with scenarios, test_tabs {
  play(() => {
    ann = joined("ann")
    id = ann.send(Server.growers.add(Profile { name: "Bel Air", phone: "+33 6 39 98 00 01" }))
    tab = ann.open_tab("/growers/{id}")
    expect tab.attribute("+33 6 39 98 00 01", "href") == "tel:+33639980001"
  })
}

test "a grower's screen has their offers, which keep them in the book" with scenarios, test_tabs {
  play(() => {
    (manager, ann) = (signed_in("admin"), joined("ann"))
    (leeks, kale) = (add_crop(manager, "Leeks", 10, [50, 50]), add_crop(manager, "Kale", 10, [5]))
    id = add_offer(ann, leeks, "Bel Air", 10, [70, 8])
    ann.send(Server.offers.add(kale, id, TermsForm { crates: typed(10, [4]) }))
    sign_now(manager, kale, id)

    tab = ann.open_tab("/growers")
    expect tab.is_visible("Kale, Leeks")
    tab.click("Bel Air")
    expect tab.texts(css(".summary small")) == ["4 crates in W10", "78 crates in W10–W11"]
    expect tab.texts(css(".credit b")) == ["58"] and not tab.is_visible("Remove this grower")
    expect ann.send(Server.growers.remove(id, Seen.of(Profile { name: "Bel Air" }))) fails e
      and e.message.contains("stays in the book")
  })
}

// ## Any spelling

type Which = Int where 0 <= it <= 3

// `which` says what's meant, and `choices` how it's written.
data Spelling { which: Which, choices: [u8; 16] }

// Each letter is written in one of its ways, with or without a mark after it.
fn Spelling.of(self, meanings: [Str]) -> Text {
  marks = ["", "", "", " ", "  ", "\u{a0}", "-", " - ", "‑", "–", "—", "−", "'", "’", "‘", "´", "`"]
  var text = ""
  for i, sound in meanings[@which].words().list() {
    ways: List<Text> = match sound {
      "e" => ["e", "E", "é", "È", "ê", "ë", "e\u{301}"]
      "c" => ["c", "C", "ç", "Ç"]
      "oe" => ["oe", "OE", "œ", "Œ", "oé"]
      else => [sound, unicode.upper(sound)]
    }

    text.add(ways[Int(@choices[2 * i]) % ways.size])
    text.add(marks[Int(@choices[2 * i + 1]) % marks.size])
  }

  text
}

// A step adds a grower, or else edits the one at that place in the list.
test "a grower is refused just when another has that name and town" (
  steps: [(Which?, Spelling, Spelling); 12],
) {
  var db = State {}, listed = List<(Text, (Which, Which))>()
  ann = backend.fake_user("ann")
  for i, (place, name, town) in steps {
    var tx = saved_state.fake_tx("ann", Moment.epoch() + 1s * i)
    profile = Profile {
      name: name.of(["c oe u r", "c o u r", "c oe u r s", "c oe u r 2"]),
      town: town.of(["s t c e r e", "s a i nt c e r e", "s t . c e r e", ""]),
    }

    meant = (name.which, town.which)
    edited = place.map(it => Int(it)) else listed.size
    is_double = listed.find_where(it => it.1 == meant) is some(at) and at != edited
    before = access.growers(db, ann)
    id = if listed.get(edited) is some((known, _)) {
      change = Edit.of(before[known].profile, profile)
      _ = update(ann, edit db, edit tx, known, change) catch _ { before[known].profile }
      copy known
    } else {
      add(ann, edit db, edit tx, profile) catch _ { "" }
    }

    if is_double {
      expect access.growers(db, ann) == before
    } else {
      expect access.grower(db, ann, id).profile == profile
      if edited < listed.size { listed[edited].1 = meant } else { listed.push((id, meant)) }
    }
  }
}

test "of two people who add one grower at once, exactly one does" with scenarios {
  play(() => {
    people = [("Les Chênes", joined("ann")), ("les-chenes", joined("bo"))]
    delays = [each(0ms, 1ms, 2ms), each(0ms, 1ms, 2ms)]
    replies = simulate(only: [], () => tasks.map_index(2, i => {
      wait(delays[i])
      people[i].1.post_call(Server.growers.add(Profile { name: people[i].0 }))
    }))

    expect replies.count(reply => reply.status() == 200) == 1
  })
}
