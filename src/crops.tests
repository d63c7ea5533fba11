import test_tabs { BrowserTab, css }
import server/scenarios { TestClient, wait }
import ./account { joined, signed_in }
import ./helpers { add_crop, add_offer, sign_now }
import ./main { play }

// Weeks 9 to 12 each need 100 crates, and the signed supply is 20, 130, 70 and 0.
pub fn add_strawberries(manager: TestClient) -> Text {
  crop = add_crop(manager, "Strawberries", 9, [100, 100, 100, 100])
  sign_now(manager, crop, add_offer(manager, crop, "Bel Air", 9, [20, 100, 30]))
  sign_now(manager, crop, add_offer(manager, crop, "Goulaine", 10, [30, 40]))
  crop
}

// The style of one part of a week's column, or none if it isn't drawn.
pub fn charted(tab: BrowserTab, week_label: Str, part: Str) -> Text? {
  target = css(".week[aria-label^='{week_label},'] .part.{part}")
  if tab.count(target) == 0 { none } else { tab.attribute(target, "style") }
}

test "a crop's screen charts signed supply against need" with scenarios, test_tabs {
  play(() => {
    crop = add_strawberries(signed_in("admin"))
    _ = add_offer(joined("ann"), crop, "Unsigned", 9, [500, 500, 500, 500])
    tab = signed_in("ann").open_tab("/crops/{crop}")
    expect tab.is_visible("1 Mar to 28 Mar 2027")
    expect tab.texts(css(".stats dd"))[..6]
      == ["210", "of 400 still wanted", "3 of 4", "W9, W11–W12", "47%", "of the remaining need"]
    expect tab.texts(css(".need-line b")) == ["80", "30", "100"]
    expect tab.texts(css(".tick")) == ["0", "50", "100", "150"]
    expect charted(tab, "W9", "signed") == "height: 13.3%;"
    expect charted(tab, "W9", "short") == "height: 53.3%;"
    expect charted(tab, "W10", "surplus") == "height: 20%;" and charted(tab, "W10", "short") is none
    expect tab.count(css(".week[aria-label='W11, 15 Mar: 100 wanted, 70 signed, 30 short']")) == 1
  })
}

test "a week stops being short when it ends, even on an open screen" with scenarios, test_tabs {
  play(() => {
    crop = add_strawberries(signed_in("admin"))
    wait(157h + 58m)  // It's now 23:58 on Sunday in France.
    tab = signed_in("admin").open_tab("/crops/{crop}")
    expect tab.is_visible("210")
    wait(3m)
    expect tab.texts(css(".stats dd"))[..4] == ["130", "of 300 still wanted", "2 of 3", "W11–W12"]
    expect charted(tab, "W9", "missed") == "height: 53.3%;" and charted(tab, "W9", "short") is none
    expect tab.texts(css(".current .week-number")) == ["10"]

    tab.close()
    wait(504h)
    expect signed_in("admin").open_tab("/crops/{crop}").is_visible("This season is over.")
  })
}
