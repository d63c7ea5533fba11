import test_tabs { css }
import server/scenarios { move_clock, TestClient, wait }
import ./account { joined, signed_in }
import ./approaches
import ./book { Talk }
import ./books { add_half_signed_crop, TwoFarms }
import ./crops
import ./helpers { add_crop, add_offer, crop_named, march, play_whole_book, seen_offer, sign_now }
import ./main { play }
import ./plans

fn follow_up_on(day: Int, buyer: TestClient, crop: Str, grower: Str) {
  talk = Talk { channel: :call, day: march(1), note: "Keen." }
  buyer.send(Server.approaches.record_talk(crop, grower, talk, march(day)))
}

// Ann has two strawberry growers to follow up, and Bo has a leek grower who is ready to sign.
fn fill_book() {
  (manager, ann, bo) = (signed_in("admin"), joined("ann"), joined("bo"))
  (berries, leeks) = (add_half_signed_crop(manager), add_crop(manager, "Leeks", 11, [60, 60, 60]))
  kale = add_crop(manager, "Kale", 9, [5])
  sign_now(manager, kale, add_offer(bo, kale, "Green", 9, [5]))
  follow_up_on(3, ann, berries, add_offer(ann, berries, "Late", 12, [45]))
  follow_up_on(2, ann, berries, add_offer(ann, berries, "Peak", 10, [900, 900]))
  follow_up_on(4, ann, berries, add_offer(ann, berries, "Idle", 10, [9]))
  ready = add_offer(bo, leeks, "Retz", 13, [40, 500])
  bo.send(Server.approaches.set_stage(seen_offer(bo, leeks, ready), :ready))
}

test "the overview has each crop's shortage, and whom to talk to" with scenarios, test_tabs {
  play(() => {
    fill_book()
    wait(48h)
    tab = signed_in("ann").open_tab("/")
    expect tab.is_visible("Week 9 · 3 Mar 2027") and not tab.is_visible("Add a crop")
    expect tab.texts(css("a .name")) == ["Strawberries", "Leeks", "Kale"]
    expect tab.texts(css(".total b")) == ["210", "180", "Covered"]
    third_week = ".line:nth-child(2) .cells > :nth-child(3)"
    expect tab.attribute(css(third_week), "data-tip") == "W11, 15 Mar: 70 signed of 100"
    expect tab.attribute(css("{third_week} .signed"), "style") == "height: 70%;"
    expect tab.count(css(".line:nth-child(3) .cells > :nth-child(-n+2).part")) == 0

    expect tab.texts(css(".ranking a")) == ["Late", "Retz", "Peak"]
    expect tab.texts(css(".credit")) == ["45", "40", "30"]
    expect tab.texts(css(".ranking small"))[..2]
      == ["Strawberries in W12 · ann", "Leeks in W13 · bo"]
    expect tab.texts(css("[aria-label='Ready to sign'] a")) == ["Retz"]
    expect tab.texts(css("[aria-label='Follow-ups due'] small"))
      == ["Strawberries · 2 Mar, overdue", "Strawberries · Today"]
  })
}

test "a season that has ended moves to the past" with scenarios, test_tabs {
  play(() => {
    fill_book()
    wait(168h)
    tab = signed_in("ann").open_tab("/")
    expect tab.texts(css(".total b")) == ["180", "130"]
    tab.click("Past seasons")
    expect tab.texts(css("details a")) == ["Kale"]
  })
}

test "next year's conversations are listed apart, and the calendar has its years"
    with scenarios, test_tabs {
  play(() => {
    manager = signed_in("admin")
    TwoFarms { crop, martin, .. } = TwoFarms.with_late_harvest(manager)
    tab = manager.open_tab("/")
    expect tab.texts(css(".year")) == ["2027"] and not tab.is_visible("Later seasons")

    next_year = manager.send(Server.crops.get(manager.send(Server.plans.repeat(crop))))
    expect next_year.source(martin) is some(copied)
      and copied.offered.weeks().map(week => Int(copied.offered.at(week))) == [150, 150, 60, 45]
      and copied.agreed.is_empty()
      and copied.stage is :to_approach
    wait(3s)
    expect tab.texts(css(".credit")) == ["130", "65", "305", "150"]
    expect tab.texts(css(".later .credit")) == ["305", "150"]
    expect tab.texts(css(".year")) == ["2027", "2028"]

    // The calendar starts in week 9 of 52.
    expect tab.texts(css(".heading .cells > :nth-child(45) > *")) == ["Jan", "2028"]
  })
}

test "later seasons don't crowd out a crop's first, and move up once that's over"
    with scenarios, test_tabs {
  play(() => {
    manager = signed_in("admin")
    (later, first) =
      (add_crop(manager, "Lamb’s lettuce", 20, [500]), add_crop(manager, "lamb's  lettuce", 9, [5]))
    _ = add_offer(manager, first, "Small", 9, [1])
    _ = add_offer(manager, add_crop(manager, "Leeks", 62, [5]), "Far off", 62, [2])
    for i in 0..9 { _ = add_offer(manager, later, "Big {i}", 20, [100]) }
    credits = manager.open_tab("/").texts(css(".credit"))
    expect credits[..3] == ["2", "1", "100"] and credits.size == 10

    move_clock(168h)
    tab = signed_in("admin").open_tab("/")
    expect tab.count(css(".credit")) == 8 and not tab.is_visible("Later seasons")
  })
}

test "a manager tries the sample, and clears it" with scenarios, test_tabs {
  play(() => {
    (buyers, tab) = (joined("ann").open_tab("/"), signed_in("admin").open_tab("/"))
    expect buyers.is_visible("No crop has a season ahead")
    expect not buyers.is_visible("Try it with a sample book")
    tab.click("Try it with a sample book")
    expect tab.count(css("a .name")) == 6
    tab.click("Clear the sample")
    tab.click("Clear it")
    expect tab.is_visible("Try it with a sample book")
  })
}

test "the approaches are listed by credit, and can be narrowed" with scenarios, test_tabs {
  play(() => {
    fill_book()
    tab = signed_in("bo").open_tab("/approaches")
    expect tab.texts(css(".row-link"))
      == ["Late", "Retz", "Peak", "Idle", "Green", "Bel Air", "Goulaine"]
    expect tab.texts(css("tbody tr:first-child td"))
      == ["Late", "Strawberries", "Contacted", "ann", "3 Mar", "45"]
    tab.type(css("input[type=search]"), "leeks")
    tab.reload()
    expect tab.texts(css(".row-link")) == ["Retz"]
  })
}

// These are what the release that saved the book shows for it.
test "a book of whole agreements has the shortages, rankings and history that it had"
    with scenarios, test_tabs {
  play_whole_book(() => {
    manager = signed_in("admin")
    tab = manager.open_tab("/")
    expected: List<(Text, Text, Text, Text, Int)> = [
      ("Apples", "406", "Clos des Trois Chênes", "261", 3),
      ("Lamb's lettuce", "76", "Potager de Goulaine", "76", 2),
      ("Leeks", "288", "Primeurs de Grand-Lieu, Ferme de Bel-Air", "112, 92", 2),
      (
        "Strawberries",
        "1,329",
        "Les Coteaux Rouges, Jardins du Moulin, GAEC des Sables, Serres de la Loire",
        "731, 396, 151, 135",
        6,
      ),
      ("White asparagus", "0", "Maraîchers du Pays de Retz", "0", 1),
      ("Tomatoes", "1,020", "Jardins du Moulin, Primeurs de Grand-Lieu", "524, 166", 6),
    ]

    for (name, shortage, growers, credits, entries) in expected {
      tab.visit("/crops/{crop_named(manager, name)}")
      expect tab.texts(css(".stats dd"))[0] == shortage
      expect tab.texts(css(".ranking a")).join(", ") == growers
      expect tab.texts(css(".credit b")).join(", ") == credits
      tab.click("History")
      expect tab.count(css(".what")) == entries
    }

    expect tab.texts(css(".what")) == [
      "Manager ended the agreement with Primeurs de Grand-Lieu, with 736 crates to go.",
      "Manager signed Primeurs de Grand-Lieu for 736 crates at €11.00 a crate, which cut the shortage by 166.",
      "Manager signed Potager de Goulaine for 112 crates at €14.00 a crate, which cut the shortage by 112.",
      "Manager called Primeurs de Grand-Lieu on 30 Dec 2026.",
      "Manager called Jardins du Moulin on 30 Dec 2026.",
      "Manager called Serres de la Loire on 30 Dec 2026.",
    ]
  })
}
