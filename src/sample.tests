import calls { Seen }
import server/scenarios
import ./account { joined, signed_in }
import ./agreements
import ./book { Profile }
import ./growers
import ./helpers
import ./main { play }
import ./offers { TermsForm }
import ./overview
import ./plans

test "only a manager loads the sample, and only into an empty book" with scenarios {
  play(() => {
    (manager, ann) = (signed_in("admin"), joined("ann"))
    expect ann.send(Server.sample.load()) fails e and e.kind is :forbidden
    manager.send(Server.sample.load())
    expect manager.send(Server.sample.load()) fails e and e.message.contains("an empty book")
    expect ann.send(Server.sample.clear()) fails e and e.kind is :forbidden
    expect ann.send(Server.growers.list()).size == 10
  })
}

test "clearing the sample keeps real crops, and the growers who offer them" with scenarios {
  play(() => {
    manager = signed_in("admin")
    manager.send(Server.sample.load())
    kale = helpers.add_crop(manager, "Kale", 10, [5])
    manager.send(Server.offers.add(kale, grower_id(:moulin), TermsForm {}))
    _ = manager.send(Server.growers.add(Profile { name: "Real" }))
    manager.send(Server.sample.clear())
    expect manager.send(Server.growers.list()).map(it => it.name).sorted()
      == ["Jardins du Moulin", "Real"]
    expect manager.send(Server.offers.form(kale, grower_id(:moulin))).crates.size == 1
  })
}

test "a screen from a sample that was cleared can't sign in the next one" with scenarios {
  play(() => {
    manager = signed_in("admin")
    manager.send(Server.sample.load())
    opened = copy manager.send(Server.overview.get()).current[0]
    manager.send(Server.sample.clear())
    manager.send(Server.sample.load())
    late =
      Server.agreements.sign(opened.crop_id, opened.prospects()[0].id, Seen.of(opened.revision))
    expect manager.send(late) fails e and e.kind is :not_found
  })
}

test "clearing the sample takes a copy of one of its crops too" with scenarios {
  play(() => {
    manager = signed_in("admin")
    manager.send(Server.sample.load())
    _ = manager.send(Server.plans.repeat(manager.send(Server.overview.get()).current[0].crop_id))
    manager.send(Server.sample.clear())
    expect manager.send(Server.overview.get()).is_blank
  })
}
