import server/scenarios
import ./account { joined, signed_in }
import ./book { Profile }
import ./growers
import ./helpers
import ./main { play }
import ./offers { TermsForm }

test "only a manager loads the sample, and only into an empty book" with scenarios {
  play(() => {
    (manager, ann) = (signed_in("admin"), joined("ann"))
    expect ann.send(Server.sample.load()) fails e and e.kind is :forbidden
    manager.send(Server.sample.load())
    expect manager.send(Server.sample.load()) fails e and e.message.contains("an empty book")
    expect ann.send(Server.sample.clear()) fails e and e.kind is :forbidden
    expect ann.send(Server.growers.list()).size == 10
  })
}

test "clearing the sample keeps real crops, and the growers who offer them" with scenarios {
  play(() => {
    manager = signed_in("admin")
    manager.send(Server.sample.load())
    kale = helpers.add_crop(manager, "Kale", 10, [5])
    manager.send(Server.offers.add(kale, grower_id(:moulin), TermsForm {}))
    _ = manager.send(Server.growers.add(Profile { name: "Real" }))
    manager.send(Server.sample.clear())
    expect manager.send(Server.growers.list()).map(it => it.name).sorted()
      == ["Jardins du Moulin", "Real"]
    expect manager.send(Server.offers.form(kale, grower_id(:moulin))).crates.size == 1
  })
}
