import test_tabs { css }
import server/scenarios { anonymous }
import ./account { joined }
import ./main { play }

test "a grower isn't listed twice in one town, however it's spelled" with scenarios {
  play(() => {
    (ann, bo) = (joined("ann"), joined("bo"))
    _ = ann.send(Server.growers.add(Profile { name: "Ferme Étoile", town: "Vertou" }))
    again = Server.growers.add(Profile { name: " ferme étoile", town: "VERTOU" })
    expect bo.send(again) fails e and e.message == "Ferme Étoile is already in the book."
    _ = bo.send(Server.growers.add(Profile { name: "Ferme Étoile", town: "Clisson" }))
    expect ann.send(Server.growers.list()).size == 2
    expect anonymous().send(Server.growers.list()) fails e and e.kind is :signed_out
  })
}

test "the growers are listed by name, and can be searched" with scenarios, test_tabs {
  play(() => {
    ann = joined("ann")
    _ = ann.send(Server.growers.add(Profile { name: "Val Fleuri", town: "Vertou", distance: 8 }))
    _ = ann.send(Server.growers.add(Profile { name: "Bel Air", town: "Clisson" }))
    tab = ann.open_tab("/growers")
    expect tab.texts(css("tbody .row-link")) == ["Bel Air", "Val Fleuri"]
    tab.type(css("input[type=search]"), "vertou")
    expect tab.texts(css("tbody .row-link")) == ["Val Fleuri"] and tab.is_visible("8 km")
  })
}
