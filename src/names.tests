import calls { Edit }
import tasks
import test_tabs { css }
import server/scenarios { wait }
import ./account { joined, signed_in }
import ./book { Name, Profile }
import ./crops
import ./growers
import ./helpers { add_crop, add_offer, rename }
import ./main { play }
import ./people { invited }

test "names that look the same have one key" {
  for name in ["CAMILLE ROUX", " Camille \u{a0} Roux", "Cam\u{200b}ille Roux", "Ｃamille Roux"] {
    expect key_of(name) == key_of("Camille Roux")
  }

  expect key_of("Be\u{301}a") == key_of("Béa") and key_of("Béa") != key_of("Bea")
  expect key_of("Camille R") != key_of("Camille Roux")
}

test "a person's or a crop's name still goes by its accents and spaces" with scenarios {
  play(() => {
    manager = signed_in("admin")
    rename(manager, "Béa Roux")
    bea = joined("bea")
    for name in ["Bea Roux", "Béa-Roux"] { rename(bea, name) }
    for name in ["Pêches", "Peches", "Pê ches"] { _ = add_crop(manager, name, 10, [5]) }
  })
}

test "whatever a name is for, a spelling that looks the same is that name" with scenarios {
  (name, lookalike): (Name, Name) = (
    "Clos d'Été-Nord",
    each(
      "CLOS D'ÉTÉ-NORD ",
      "Clos  d'Été-Nord",
      "Clos\u{a0}d'Été-Nord",
      "Clos\u{2800}d'Été-Nord",
      "Clos\td'Été-Nord",
      "Clos d’Été-Nord",
      "Clos d'Été\u{2011}Nord",
      "Clos d'E\u{301}té-Nord",
      "Clos d'É\u{ad}té-Nord",
      "Clos d'Été-Nord\u{1}",
    ),
  )

  play(() => {
    (manager, bea) = (signed_in("admin"), joined("bea"))
    _ = bea.send(Server.growers.add(Profile { name, town: name }))
    for again in [Profile { name: lookalike, town: name }, Profile { name, town: lookalike }] {
      expect bea.send(Server.growers.add(again)) fails e and e.message.contains("already in")
    }

    first = add_crop(manager, name, 10, [5])
    expect add_crop(manager, lookalike, 10, [5]) fails e and e.message.contains("has a season")
    _ = add_crop(manager, lookalike, 20, [5])
    expect manager.send(Server.crops.get(first)).name.ends_with("Mar 2027)")

    rename(manager, name)
    expect rename(bea, lookalike) fails e and e.message.contains("Someone else has that name")
  })
}

test "a buyer can't take the manager's name, even once it's been given up" with scenarios {
  play(() => {
    (manager, bea) = (signed_in("admin"), joined("bea"))
    crop = add_crop(manager, "Leeks", 10, [50])
    expect rename(bea, "Manager") fails e and e.message.contains("Someone else has that name")
    rename(manager, "Camille")
    for name in ["Manager", "camille ", "Mana\u{200b}ger"] {
      expect rename(bea, name) fails e and e.message.contains("Someone else has that name")
    }

    rename(manager, "Manager")  // It's still the manager's to go back to.
    for name in ["Bea", "ﷺ".repeat(100)] {
      rename(bea, name)
      _ = add_offer(bea, crop, "Farm {name.size}", 10, [7])
    }
  })
}

test "a buyer can't pass for the manager by writing the name backward" with scenarios {
  play(() => {
    expect rename(joined("bea"), "\u{202e}reganaM\u{202c}") fails e and e.kind is :invalid
  })
}

test "nobody is given a name that can't be seen, or that a hidden mark reorders" with scenarios {
  play(() => {
    (manager, bea) = (signed_in("admin"), joined("bea"))
    marks = ["\u{61c}", "\u{200f}", "\u{202b}", "\u{202e}", "\u{2067}"]
    var unreadable: List<Text> = ["\u{ad}", "\u{3164}", "\u{2800}", "\u{1}"]
    for mark in marks { unreadable.push("{mark}Roux {mark}Camille") }
    for name in unreadable {
      expect rename(bea, name) fails e and e.message.contains("hidden characters")
      expect manager.send(Server.people.invite(name, "cy@example.com", :buyer)) fails e
        and e.message.contains("hidden characters")
    }

    for name in ["سميرة", "李 Li", "Maëlle N’Diaye", "\u{202a}Pasted\u{202c}"] { rename(bea, name) }
  })
}

test "an invitation needs a name of its own, which withdrawing it frees" with scenarios, test_tabs {
  play(() => {
    manager = signed_in("admin")
    for _ in 0..2 {
      manager.send(Server.people.invite("Ann", "typo@example.com", :buyer))
    }

    tab = manager.open_tab("/people")
    tab.type("Their name", "ann")
    tab.type("Their email", "ann@example.com")
    tab.click("Invite")
    expect tab.has_text(css(".field-error"), "Someone else has that name")
    tab.click("Delete typo@example.com")
    tab.click("Invite")
    expect manager.send(Server.people.list()).map(it => it.name).sorted() == ["Manager", "ann"]
  })
}

test "of two people who ask for one name at once, exactly one gets it" with scenarios {
  play(() => {
    people = [("Manager", signed_in("admin")), ("bo", joined("bo"))]
    delays = [each(0ms, 1ms, 2ms), each(0ms, 1ms, 2ms)]
    replies = simulate(only: [], () => tasks.map_index(2, i => {
      wait(delays[i])
      people[i].1.post_call(Server.account.rename(Edit.of(UserName(people[i].0), "Camille")))
    }))

    expect replies.count(reply => reply.status() == 200) == 1
  })
}

test "a manager whom the settings add gets a name that's free" {
  var db = State {}
  expect for_new_manager(db, "new") == "Manager"
  db.names.insert("second", "Manager 2")
  expect hold(edit db, "first", "Manager") and not hold(edit db, "second", "manager")
  expect for_new_manager(db, "new") == "Manager 3"
}

test "a name that an earlier release held under another key is still held" {
  var db = State {}
  db.name_holders.insert("jeanne d’arc", "jeanne")
  name = each("Jeanne d’Arc", "Jeanne d'Arc")
  expect is_free(db, "jeanne", name) and not is_free(db, "bo", name)
}
