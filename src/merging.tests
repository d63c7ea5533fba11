// Two people change one offer or one need at the same time.
import test_tabs { BrowserTab, css }
import server/scenarios { wait }
import ./account { joined, signed_in }
import ./crops
import ./helpers {
  add_crop, add_offer, change_offer, fill_run, move_now, offered, set_need, ThreeFarms, typed,
  week_field, week_option,
}
import ./main { play }
import ./people { invited }

const keep_mine = "Keep mine"

fn fill_week(tab: BrowserTab, number: Int, crates: Int) {
  fill_run(tab, week_option(number), week_option(number), crates)
}

// The first press may only point out that something has changed.
fn save_unasked(tab: BrowserTab) {
  for _ in 0..2 {
    if tab.is_visible("Save") { tab.click("Save") }
    expect not tab.is_visible(keep_mine)
  }

  expect not tab.is_visible("Save")
}

// All that's shown with a week's field.
fn week_box(number: Int) -> Text { ".week-fields > :has([aria-label='{week_field(number)}'])" }

type Meanwhile = another_week | moved_harvest | longer_season

test "changes to different weeks of an offer are both kept" with scenarios, test_tabs {
  meanwhile = each(Meanwhile.all)
  play(() => {
    manager = signed_in("admin")
    ThreeFarms { crop, dubois, .. } = ThreeFarms.listed(manager)
    tab = joined("ann").open_tab("/crops/{crop}/offers/{dubois}/edit")
    fill_week(tab, 17, 90)
    match meanwhile {
      :another_week => change_offer(manager, crop, dubois, 10, [80, 0, 60, 0, 0, 40])
      :moved_harvest => move_now(manager, crop, dubois, 3)
      :longer_season => set_need(manager, crop, typed(10, [100; 9]))
    }

    wait(3s)
    save_unasked(tab)
    expected: List<(Int, Int)> = match meanwhile {
      :another_week => [(10, 80), (12, 60), (15, 40), (17, 90)]
      :moved_harvest => [(13, 80), (15, 60), (17, 90)]
      :longer_season => [(10, 80), (12, 60), (17, 90)]
    }

    expect offered(manager, crop, dubois) == expected
  })
}

test "two managers who each lengthen a season keep both weeks" with scenarios, test_tabs {
  play(() => {
    manager = signed_in("admin")
    crop = ThreeFarms.listed(manager).crop
    mine = manager.open_tab("/crops/{crop}/need")
    theirs = invited("bo", :manager).0.open_tab("/crops/{crop}/need")
    fill_week(mine, 17, 90)
    fill_week(theirs, 15, 40)
    theirs.click("Save")
    wait(3s)
    save_unasked(mine)
    expect manager.send(Server.crops.get(crop)).outlook().shortage() == 630
  })
}

test "only a week with two figures is asked about, and it shows theirs" with scenarios, test_tabs {
  is_mine_kept = each(true, false)
  play(() => {
    manager = signed_in("admin")
    ThreeFarms { crop, dubois, .. } = ThreeFarms.listed(manager)
    tab = joined("ann").open_tab("/crops/{crop}/offers/{dubois}/edit")
    tab.type(week_field(12), "70")
    fill_week(tab, 17, 90)
    change_offer(manager, crop, dubois, 10, [80, 0, 50, 0, 0, 40])
    wait(3s)
    tab.click("Save")
    expect tab.count(keep_mine) == 1
    expect tab.has_text(css(week_box(12)), "This changed to “50”")
    tab.click(if is_mine_kept { keep_mine } else { "Use theirs" })
    tab.click("Save")
    expect offered(manager, crop, dubois).sum(it => it.1) == if is_mine_kept { 280 } else { 260 }
  })
}

test "a week that I typed in isn't asked about once it's over" with scenarios, test_tabs {
  play(() => {
    crop = add_crop(signed_in("admin"), "Leeks", 9, [50, 50])
    grower = add_offer(joined("ann"), crop, "Bel Air", 9, [1, 2])
    wait(157h + 58m)  // It's now 23:58 on Sunday in France.
    ann = signed_in("ann")
    tab = ann.open_tab("/crops/{crop}/offers/{grower}/edit")
    fill_run(tab, week_option(9), week_option(10), 30)
    wait(3m)
    save_unasked(tab)
    expect offered(ann, crop, grower) == [(10, 30)]
  })
}
