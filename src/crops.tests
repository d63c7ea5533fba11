import test_tabs { BrowserTab, css }
import server/scenarios { TestClient, becomes_true, move_clock, wait }
import ./account { joined, signed_in }
import ./books { add_half_signed_crop, TwoFarms }
import ./helpers { add_crop, add_offer, change_offer, seen_offer, sign_now, typed }
import ./overview
import ./main { play }
import ./approaches

// The style of one part of a week's column, or none if it isn't drawn.
pub fn charted(tab: BrowserTab, week_label: Str, part: Str) -> Text? {
  target = css(".week[aria-label^='{week_label},'] .part.{part}")
  if tab.count(target) == 0 { none } else { tab.attribute(target, "style") }
}

test "a crop's screen charts signed supply against need" with scenarios, test_tabs {
  play(() => {
    crop = add_half_signed_crop(signed_in("admin"))
    _ = add_offer(joined("ann"), crop, "Unsigned", 9, [500, 500, 500, 500])
    tab = signed_in("ann").open_tab("/crops/{crop}")
    expect tab.is_visible("1 Mar to 28 Mar 2027")
    expect tab.texts(css(".stats dd"))[..6]
      == ["210", "of 400 still wanted", "3 of 4", "W9, W11–W12", "47%", "of the remaining need"]
    expect tab.texts(css(".stats dd"))[6..] == ["No price", "for 220 crates to come"]
    expect tab.texts(css(".need-line b")) == ["80", "30", "100"]
    expect tab.texts(css(".tick")) == ["0", "50", "100", "150"]
    expect tab.attribute(css(".week[aria-label^='W9,'] .need-line"), "style") == "bottom: 66.6%;"
    expect charted(tab, "W9", "signed") == "height: 13.3%;"
    expect charted(tab, "W9", "short") == "height: 53.3%;"
    expect charted(tab, "W10", "surplus") == "height: 20%;" and charted(tab, "W10", "short") is none
    expect tab.count(css(".week[aria-label='W11, 15 Mar: 100 wanted, 70 signed, 30 short']")) == 1
  })
}

test "a week stops being short when it ends, even on an open screen" with scenarios, test_tabs {
  play(() => {
    crop = add_half_signed_crop(signed_in("admin"))
    wait(157h + 58m)  // It's now 23:58 on Sunday in France.
    tab = signed_in("admin").open_tab("/crops/{crop}")
    expect tab.is_visible("210")
    wait(3m)
    expect tab.texts(css(".stats dd"))[..4] == ["130", "of 300 still wanted", "2 of 3", "W11–W12"]
    expect charted(tab, "W9", "missed") == "height: 53.3%;" and charted(tab, "W9", "short") is none
    expect tab.texts(css(".current .week-number")) == ["10"]
    expect tab.texts(css("[aria-label=Signed] small"))[0] == "130 crates in W10–W11"

    tab.close()
    wait(504h)
    expect signed_in("admin").open_tab("/crops/{crop}").is_visible("This season is over.")
  })
}

test "a crop's cost is shown while crates are to come, even after its season"
    with scenarios, test_tabs {
  play(() => {
    crop = add_crop(signed_in("admin"), "Leeks", 9, [50])
    sign_now(signed_in("admin"), crop, add_offer(signed_in("admin"), crop, "Bel Air", 9, [7, 8]))
    move_clock(168h)
    tab = signed_in("admin").open_tab("/crops/{crop}")
    expect tab.is_visible("This season is over.")
    expect tab.texts(css(".stats dd")) == ["No price", "for 8 crates to come"]
  })
}

test "growers are ranked by the shortage that they'd remove" with scenarios, test_tabs {
  play(() => {
    (manager, ann) = (signed_in("admin"), joined("ann"))
    crop = add_half_signed_crop(manager)
    _ = add_offer(ann, crop, "Peak", 10, [900, 900])
    late = add_offer(ann, crop, "Late", 12, [45, 5])
    _ = add_offer(ann, crop, "Idle", 10, [10])
    _ = add_offer(ann, crop, "Twin", 12, [40])
    refuser = add_offer(ann, crop, "Refuser", 9, [100, 100, 100, 100])
    ann.send(Server.approaches.refuse(seen_offer(ann, crop, refuser), "No."))

    tab = ann.open_tab("/crops/{crop}")
    expect tab.texts(css(".ranking a")) == ["Late", "Twin", "Peak", "Idle"]
    expect tab.texts(css(".credit b")) == ["45", "40", "30", "0"]
    expect tab.texts(css(".credit small"))[..2] == ["of 50 offered", "of 40 offered"]
    expect tab.texts(css(".summary small"))[2..]
      == ["Helps in W11", "Only offers weeks that aren't short"]
    expect tab.attribute(css(".ranking li:nth-child(3) .strip > :nth-child(3) .filled"), "style")
      == "height: 3%;"
    expect tab.attribute(css(".ranking li:nth-child(3) .strip > :nth-child(3) .extra"), "style")
      == "height: 96%;"
    expect tab.texts(css("[aria-label=Signed] small"))
      == ["150 crates in W9–W11", "70 crates in W10–W11"]
    expect tab.texts(css("[aria-label=Refused] a")) == ["Refuser"]

    // That leaves 55 short in week 12. A bigger offer from Twin only gets credit for those.
    sign_now(manager, crop, late)
    _ = add_offer(ann, crop, "Huge", 12, [500])
    expect becomes_true(5s, () => tab.texts(css(".credit b")) == ["55", "40", "30", "0"])
  })
}

test "the shortlist can be tried on the chart, and says what it leaves" with scenarios, test_tabs {
  play(() => {
    manager = signed_in("admin")
    crop = add_half_signed_crop(manager)
    _ = add_offer(manager, crop, "Late", 12, [90])
    _ = add_offer(manager, crop, "Twin", 12, [80])
    _ = add_offer(manager, crop, "Peak", 10, [10, 50])
    tab = manager.open_tab("/crops/{crop}")
    expect tab.texts(css(".shortlist li")) == ["Late +90", "Peak +30", "Twin +10"]
    expect tab.is_visible("The open offers leave 80 crates short. Look for new growers for W9.")

    tab.click("Try Twin on the chart")
    expect tab.has_text(css(".trial"), "With 1 more grower: 80 crates filled, 130 still short.")
    expect charted(tab, "W12", "filled") == "height: 53.3%;"
    tab.click("Try these on the chart")
    expect tab.has_text(css(".trial"), "With 3 more growers: 130 crates filled, 80 still short.")
    expect tab.texts(css(".need-line b")) == ["80"] and tab.is_checked("Try Peak on the chart")
    tab.click("Clear")
    expect tab.texts(css(".need-line b")) == ["80", "30", "100"]
  })
}

test "a signed grower is ranked on their spare crates alone" with scenarios, test_tabs {
  play(() => {
    ann = joined("ann")
    TwoFarms { crop, martin, .. } = TwoFarms.part_signed(signed_in("admin"))
    tab = ann.open_tab("/crops/{crop}")
    expect tab.texts(css(".ranking a")) == ["Ferme Dubois", "Ferme Martin"]
    expect tab.texts(css(".ranking .badge")) == ["To approach", "Signed"]
    expect tab.texts(css(".credit b")) == ["130", "20"]
    expect tab.texts(css(".credit small")) == ["of 150 offered", "of 120 spare"]
    expect tab.texts(css(".summary small"))[1] == "Helps in W11"
    expect tab.texts(css(".shortlist li")) == ["Ferme Dubois +130"]
    expect tab.has_text(css(".shortlist"), "leave 30 crates short")

    change_offer(ann, crop, martin, 10, [150, 150, 60, 45])
    wait(3s)
    expect tab.texts(css(".stats dd"))[0] == "160" and tab.texts(css(".credit b")) == ["130", "65"]
    expect tab.texts(css(".shortlist li")) == ["Ferme Dubois +130", "Ferme Martin Signed +30"]
    expect tab.is_visible("That would cover every remaining week.")

    tab.click("Try Ferme Martin on the chart")
    expect tab.has_text(
      css(".trial"),
      "With the spare crates of 1 signed grower: 65 crates filled, 95 still short.",
    )
    expect tab.count(
      css(".week[aria-label='W11, 15 Mar: 100 wanted, 80 signed, 70 more if signed']")
    ) == 1
    tab.click("Try these on the chart")
    expect tab.has_text(
      css(".trial"),
      "With 1 more grower and the spare crates of 1 signed grower: 160 crates filled, 0 still short.",
    )

    change_offer(ann, crop, martin, 10, [150, 80, 60, 45])
    expect becomes_true(5s, () => tab.texts(css(".credit b")) == ["130", "45"])
    tab.visit("/growers/{martin}")
    expect tab.texts(css(".credit b")) == ["45"]
    tab.visit("/approaches")
    expect tab.texts(css("tbody td:last-child")) == ["130", "45"]
  })
}

test "wherever a signed grower is ranked, only a manager is led to amending"
    with scenarios, test_tabs {
  (is_overview, list) = each((true, ".ranking"), (false, ".ranking"), (false, ".shortlist"))
  play(() => {
    manager = signed_in("admin")
    crop = TwoFarms.with_late_harvest(manager).crop
    address: Text = if is_overview { "/" } else { "/crops/{crop}" }
    hers = joined("ann").open_tab(address)
    expect hers.texts(css("{list} .badge")).has("Signed") and hers.count(css(".amend")) == 0
    tab = manager.open_tab(address)
    tab.click(css("{list} .amend"))
    expect tab.texts(css("h1")) == ["Amend the agreement with Ferme Martin for Strawberries"]
  })
}

test "a crop's weeks are in a table, a spreadsheet and a history" with scenarios, test_tabs {
  play(() => {
    crop = add_half_signed_crop(signed_in("admin"))
    wait(168h)
    tab = signed_in("admin").open_tab("/crops/{crop}")
    tab.click("Week by week")
    expect tab.texts(css("tbody td")).chunks(6).map(row => row.join("|")) == [
      "W9|1 Mar 2027|100|20|Over|Bel Air (20)",
      "W10|8 Mar 2027|100|130|0|Bel Air (100), Goulaine (30)",
      "W11|15 Mar 2027|100|70|30|Bel Air (30), Goulaine (40)",
      "W12|22 Mar 2027|100|0|100|",
    ]

    tab.click("Download as a spreadsheet")
    sheet = copy tab.downloads()[0]
    expect sheet.name == "Strawberries.csv"
    expect sheet.body.utf8_lossy().replace("\"", "").lines()[3]
      == "W11;2027-03-15;100;70;30;Bel Air (30), Goulaine (40)"

    tab.click("History")
    expect tab.texts(css(".what")) == [
      "Manager signed Goulaine for 70 crates of 70 offered with no price, which cut the shortage by 40.",
      "Manager recorded an offer of 70 crates from Goulaine with no price.",
      "Manager signed Bel Air for 150 crates of 150 offered with no price, which cut the shortage by 150.",
      "Manager recorded an offer of 150 crates from Bel Air with no price.",
      "Manager planned the season, with 400 crates wanted.",
    ]
  })
}

test "the signing screen says which of two growers with one name it's for"
    with scenarios, test_tabs {
  play(() => {
    manager = signed_in("admin")
    crop = add_crop(manager, "Leeks", 10, [50])
    ids = ["Vertou", "Clisson"].map(
      town => add_offer(manager, crop, "Bel Air", 10, [7], town: town)
    )
    tab = manager.open_tab("/crops/{crop}/offers/{ids[1]}/sign")
    expect tab.texts(css("h1")) == ["Sign Bel Air (Clisson) for Leeks?"]
  })
}

test "no two seasons, and no two of a crop's growers, are shown under one name" with scenarios {
  play(() => {
    manager = signed_in("admin")
    crop = add_crop(manager, "Leeks", 10, [50])
    for name in ["Radis", "Bel Air"] {
      for town in ["", "Vertou", "Clisson"] {
        _ = add_offer(manager, crop, name, 10, [7], town: town)
      }

      // These share a month, a year, or a month in different years.
      for first in [10, 11, 20, 62] { _ = add_crop(manager, name, first, [5]) }
    }

    seasons = manager.send(Server.overview.get()).current.map(supply => supply.name)
    farms = manager.send(Server.crops.get(crop)).sources.map(source => source.grower)
    expect Set.of(seasons).size == 9 and Set.of(farms).size == 6
  })
}
