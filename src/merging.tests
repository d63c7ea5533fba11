// Two people change one offer or one need at the same time.
import test_tabs { BrowserTab, css }
import server/scenarios { move_clock, TestClient, wait }
import ../share/cells
import ../share/weekly { Crates, Weekly }
import ./account { joined, signed_in }
import ./books { ThreeFarms }
import ./crops
import ./helpers {
  add_crop, add_offer, by_week, change_offer, figures, fill_run, move_now, offered, set_need,
  sign_now, typed, week, week_field,
}
import ./main { play }
import ./people { invited }
import ./plans

const keep_mine = "Keep mine"

fn fill_week(tab: BrowserTab, number: Int, crates: Int) { fill_run(tab, number, number, crates) }

// The first press may only point out that something has changed.
fn save_unasked(tab: BrowserTab) {
  for _ in 0..2 {
    if tab.is_visible("Save") { tab.click("Save") }
    expect not tab.is_visible(keep_mine)
  }

  expect not tab.is_visible("Save")
}

// All that's shown with a week's field.
fn week_box(number: Int) -> Text { ".week-fields > :has([aria-label='{week_field(number)}'])" }

type Meanwhile = another_week | moved_harvest | longer_season

test "changes to different weeks of an offer are both kept" with scenarios, test_tabs {
  meanwhile = each(Meanwhile.all)
  play(() => {
    manager = signed_in("admin")
    ThreeFarms { crop, dubois, .. } = ThreeFarms.listed(manager)
    tab = joined("ann").open_tab("/crops/{crop}/offers/{dubois}/edit")
    fill_week(tab, 17, 90)
    match meanwhile {
      :another_week => change_offer(manager, crop, dubois, 10, [80, 0, 60, 0, 0, 40])
      :moved_harvest => move_now(manager, crop, dubois, 3)
      :longer_season => set_need(manager, crop, typed(10, [100; 9]))
    }

    wait(3s)
    save_unasked(tab)
    expected: List<(Int, Int)> = match meanwhile {
      :another_week => [(10, 80), (12, 60), (15, 40), (17, 90)]
      :moved_harvest => [(13, 80), (15, 60), (17, 90)]
      :longer_season => [(10, 80), (12, 60), (17, 90)]
    }

    expect by_week(offered(manager, crop, dubois)) == expected
  })
}

test "two managers' changes to different weeks are both kept" with scenarios, test_tabs {
  play(() => {
    manager = signed_in("admin")
    id = add_crop(manager, "Leeks", 9, [10, 20])
    (mine, theirs) =
      (manager.open_tab("/crops/{id}"), invited("bo", :manager).0.open_tab("/crops/{id}"))
    mine.click("Change the need")
    theirs.click("Change the need")
    mine.type(week_field(9), "11")
    theirs.type(week_field(10), "22")
    theirs.click("Save")
    wait(3s)
    mine.click("Save")
    expect mine.address() == "/crops/{id}/need"  // The first press shows what has changed.
    mine.click("Save")
    expect mine.texts(css(".need-line b")) == ["11", "22"]
  })
}

test "two managers who each lengthen a season keep both weeks" with scenarios, test_tabs {
  play(() => {
    manager = signed_in("admin")
    crop = ThreeFarms.listed(manager).crop
    mine = manager.open_tab("/crops/{crop}/need")
    theirs = invited("bo", :manager).0.open_tab("/crops/{crop}/need")
    fill_week(mine, 17, 90)
    fill_week(theirs, 15, 40)
    theirs.click("Save")
    wait(3s)
    save_unasked(mine)
    expect manager.send(Server.crops.get(crop)).outlook().shortage() == 630
  })
}

test "only a week with two figures is asked about, and it shows theirs" with scenarios, test_tabs {
  is_mine_kept = each(true, false)
  play(() => {
    manager = signed_in("admin")
    ThreeFarms { crop, dubois, .. } = ThreeFarms.listed(manager)
    tab = joined("ann").open_tab("/crops/{crop}/offers/{dubois}/edit")
    tab.type(week_field(12), "70")
    fill_week(tab, 17, 90)
    change_offer(manager, crop, dubois, 10, [80, 0, 50, 0, 0, 40])
    wait(3s)
    tab.click("Save")
    expect tab.count(keep_mine) == 1
    expect tab.has_text(css(week_box(12)), "This changed to “50”")
    tab.click(if is_mine_kept { keep_mine } else { "Use theirs" })
    tab.click("Save")
    expect offered(manager, crop, dubois).total() == if is_mine_kept { 280 } else { 260 }
  })
}

test "a week that I typed in isn't asked about once it's over" with scenarios, test_tabs {
  play(() => {
    crop = add_crop(signed_in("admin"), "Leeks", 9, [50, 50])
    grower = add_offer(joined("ann"), crop, "Bel Air", 9, [1, 2])
    wait(157h + 58m)  // It's now 23:58 on Sunday in France.
    ann = signed_in("ann")
    tab = ann.open_tab("/crops/{crop}/offers/{grower}/edit")
    fill_run(tab, 9, 10, 30)
    wait(3m)
    save_unasked(tab)
    expect by_week(offered(ann, crop, grower)) == [(10, 30)]
  })
}

test "a signing that's made while I type doesn't stop my save" with scenarios, test_tabs {
  play(() => {
    manager = signed_in("admin")
    ThreeFarms { crop, dubois, .. } = ThreeFarms.listed(manager)
    tab = joined("ann").open_tab("/crops/{crop}/offers/{dubois}/edit")
    tab.type(week_field(14), "90")
    sign_now(manager, crop, dubois)
    wait(3s)
    tab.click("Save")
    source = manager.send(Server.crops.get(crop)).source(dubois) else panic("they have an offer")
    expect source.offered.total() == 230 and source.agreed.total() == 140
    tab.click("Strawberries")
    expect tab.texts(css(".stats dd"))[0] == "360"
    expect tab.texts(css(".ranking .summary a"))[0] == "Ferme Dubois"
    expect tab.texts(css(".credit b")) == ["90"]
  })
}

test "an unsaved change is put back, unless it has a figure in a week that has ended"
    with scenarios, test_tabs {
  weeks_later = each(1, 2)
  play(() => {
    ThreeFarms { crop, dubois, .. } = ThreeFarms.listed(signed_in("admin"))
    first = joined("ann").open_tab("/crops/{crop}/offers/{dubois}/edit")
    first.type(week_field(10), "7")
    first.type(week_field(14), "9")
    first.close()
    move_clock(weeks_later * 168h)
    ann = signed_in("ann")
    tab = ann.open_tab("/crops/{crop}/offers/{dubois}/edit")
    if weeks_later == 1 {
      tab.click("Save")
      expect by_week(offered(ann, crop, dubois)) == [(10, 7), (12, 60), (14, 9)]
    } else {
      expect tab.screen()
        .contains("These couldn't be put back:\n{week_field(10)}\n7\n{week_field(14)}\n9\n")
      expect figures(tab) == ["", "60", "", ""]
    }
  })
}

test "a week that a colleague has cleared shows that, and a zero agrees with it"
    with scenarios, test_tabs {
  play(() => {
    manager = signed_in("admin")
    ThreeFarms { crop, dubois, .. } = ThreeFarms.listed(manager)
    tab = joined("ann").open_tab("/crops/{crop}/offers/{dubois}/edit")
    tab.type(week_field(10), "0")
    tab.type(week_field(12), "70")
    move_now(manager, crop, dubois, 3)
    wait(3s)
    tab.click("Save")
    expect tab.count(keep_mine) == 1 and tab.has_text(css(week_box(12)), "0 in the book")
    tab.click(keep_mine)
    tab.click("Save")
    expect by_week(offered(manager, crop, dubois)) == [(12, 70), (13, 80), (15, 60)]
  })
}

test "the first week that can be planned and the last are merged too" with scenarios, test_tabs {
  set_time_limit(2m)
  play(() => {
    manager = signed_in("admin")
    ThreeFarms { crop, dubois, .. } = ThreeFarms.listed(manager)
    tab = joined("ann").open_tab("/crops/{crop}/offers/{dubois}/edit")
    fill_run(tab, 10, 9 + 104, 99_999)
    change_offer(manager, crop, dubois, 9, [7, 80, 0, 60])
    wait(3s)
    save_unasked(tab)
    expect by_week(offered(manager, crop, dubois)).map(it => it.1) == [7] + List.filled(104, 99_999)
  })
}

test "a colleague's save that gets there just before mine is merged too" with scenarios, test_tabs {
  (is_same_week, is_need) = (each(false, true), each(false, true))
  play(() => {
    colleague = signed_in("admin")
    form = Form { farms: ThreeFarms.listed(colleague), is_need, colleague }
    tab = form.open()
    fill_week(tab, 17, 90)
    tab.set_network(:late_request(5s))
    tab.click("Save")
    their_week = if is_same_week { 17 } else { 15 }
    form.save_as_colleague(their_week, 40)
    var expected = form.book()
    tab.set_network(:ok)
    wait(10s)
    expect form.book() == expected
    if is_same_week {
      tab.click("Save")
      expect tab.has_text(css(week_box(17)), "This changed to “40”")
      tab.click(keep_mine)
    }

    save_unasked(tab)
    expected.set(week(17), 90)
    expect form.book() == expected
  })
}

test "a save whose reply is lost doesn't undo a later one" with scenarios, test_tabs {
  (is_reloaded, is_need) = (each(false, true), each(false, true))
  play(() => {
    colleague = signed_in("admin")
    form = Form { farms: ThreeFarms.listed(colleague), is_need, colleague }
    tab = form.open()
    fill_week(tab, 17, 90)
    tab.set_network(:lost_reply(1))
    tab.click("Save")
    expect form.book().at(week(17)) == 90
    form.save_as_colleague(17, 40)
    if is_reloaded { tab.reload() }
    wait(1m)
    if tab.is_visible("Save") { tab.click("Save") }
    expect form.book().at(week(17)) == 40
  })
}

// ## Fill, after a merge

test "Fill reaches weeks that another manager has just taken out" with scenarios, test_tabs {
  play(() => {
    manager = signed_in("admin")
    id = add_crop(manager, "Leeks", 9, [10, 20, 30, 40])
    tab = manager.open_tab("/crops/{id}/need")
    fill_run(tab, 13, 13, 7)
    set_need(invited("bo", :manager).0, id, typed(9, [10, 20]))
    wait(3s)
    fill_run(tab, 9, 13, 9)
    tab.click("Save")  // The first press asks about the two weeks that both have changed.
    for place in [3, 4] {
      tab.click(css(".week-fields > :nth-child({place}) button", text: "Keep mine"))
    }

    tab.click("Save")
    expect manager.send(Server.plans.form(id)).need == typed(9, [9; 5])
  })
}

type AnyWeek = Int where 9 <= it <= 20

test "whatever a form has been merged with, Fill sets its run and no other week" (
  lengthened: AnyWeek,
  theirs: AnyWeek,
  run: (AnyWeek, AnyWeek),
) with scenarios, test_tabs {
  set_time_limit(5m)
  play(() => {
    manager = signed_in("admin")
    id = add_crop(manager, "Leeks", 13, [10, 20, 30, 40])
    tab = manager.open_tab("/crops/{id}/need")
    fill_run(tab, lengthened, lengthened, 7)
    set_need(manager, id, typed(theirs, [5]))
    wait(3s)

    var expected = typed_in(tab)
    for number in min(run.0, run.1)..=max(run.0, run.1) { expected[number - 9] = "9" }
    fill_run(tab, run.0, run.1, 9)
    expect typed_in(tab) == expected
  })
}

// What a form has for each of weeks 9 to 20.
fn typed_in(tab: BrowserTab) -> List<Text> {
  List.filled_by(12, i => {
    field = week_field(9 + i)
    if tab.count(field) == 0 { "" } else { tab.value(field) }
  })
}

// ## Any two people's edits

// Week 10 is left out, since a season has to keep a week.
type Number = Int where 11 <= it <= 17
type Few = Int where 0 <= it <= 3

// I make the first three, and a colleague makes the rest.
type Step =
  | type_in(Number, Few?)
  | fill(Number, Number, Few)
  | reload
  | save(Number, Few)
  | move_harvest(is_later: Bool)
  | end_season(Number)

// My figure for a week, and the one that I typed it over. They're the same once the book agrees.
data Mine { crates: Int, was: Int }

// These go by the week's number. `mine` has the weeks that I've typed in or filled, `theirs` has
// those that the colleague has changed, and `seen` has each saved figure that a field has shown me.
data Form {
  farms: ThreeFarms,
  is_need: Bool,
  colleague: TestClient,
  mine: Map<Int, Mine> = Map(),
  theirs: Set<Int> = Set(),
  seen: Set<(Int, Int)> = Set(),
}

fn Form.book(self) -> Weekly {
  supply = @colleague.send(Server.crops.get(@farms.crop))
  if @is_need { supply.need } else { supply.source(@farms.dubois)?.offered else panic("it stays") }
}

fn Form.open(self) -> BrowserTab {
  path: Text = if @is_need { "need" } else { "offers/{@farms.dubois}/edit" }
  invited("bo", :manager).0.open_tab("/crops/{@farms.crop}/{path}")
}

fn Form.save_as_colleague(self, number: Int, count: Crates) {
  var crates = @book()
  crates.set(week(number), count)
  if @is_need {
    set_need(@colleague, @farms.crop, cells.spanning(crates))
  } else {
    from_week_9 = List.filled_by(44, i => crates.at(week(9 + i)))
    change_offer(@colleague, @farms.crop, @farms.dubois, 9, from_week_9)
  }
}

fn Form.note(edit self, numbers: [Int], crates: Int) {
  book = @book()
  for number in numbers {
    was = if @mine.get(number) is some(mine) and mine.crates != mine.was {
      mine.was
    } else {
      book.at(week(number))
    }

    @mine[number] = Mine { crates, was }
  }
}

fn Form.make(edit self, tab: BrowserTab, step: Step) {
  ThreeFarms { crop, dubois, .. } = copy @farms
  before = @book()
  for number in 11..=17 {
    if @mine.get(number)?.crates == @mine.get(number)?.was {
      _ = @seen.add((number, before.at(week(number))))
    }
  }

  match step {
    :type_in(number, crates) => if tab.count(week_field(number)) == 1 {
      tab.type(week_field(number), crates.map(it => "{it}") else "")
      tab.press("tab")
      @note([number], crates else 0)
    }
    :fill(one, other, crates) => {
      fill_run(tab, one, other, crates)
      @note(List.filled_by((one - other).abs() + 1, i => min(one, other) + i), crates)
    }
    :reload => tab.reload()
    :save(number, count) => @save_as_colleague(number, count)
    :move_harvest(is_later) => {
      // A harvest may have no crates left, or no room to be earlier.
      move_now(@colleague, crop, dubois, if is_later { 2 } else { -1 }) catch e {
        expect e.kind is :invalid
      }
    }
    :end_season(last) => set_need(@colleague, crop, typed(9, List.filled(last - 8, Crates(2))))
  }

  wait(3s)
  book = @book()
  for number in 11..=17 {
    if edit @mine.get(number) is some(mine) and mine.crates == book.at(week(number)) {
      mine.was = mine.crates
    }

    if book.at(week(number)) != before.at(week(number)) { _ = @theirs.add(number) }
  }
}

test "a save only changes the weeks that I typed in, and shows any figure that it replaces" (
  is_need: Bool,
  steps: [Step; 12],
  is_mine_kept: [Bool; 7],
) with scenarios, test_tabs {
  set_time_limit(5m)
  play(() => {
    colleague = signed_in("admin")
    var form = Form { farms: ThreeFarms.listed(colleague), is_need, colleague }
    tab = form.open()
    for step in steps { form.make(tab, step) }

    book = form.book()
    var expected = copy book
    tab.click("Save")
    for number, mine in form.mine {
      (box, theirs) = (week_box(number), book.at(week(number)))
      if tab.count(css("{box} button")) > 0 {
        expect form.theirs.has(number) and mine.crates != theirs
        expect tab.has_text(css(box), "{theirs} in the book")
        answer: Str = if is_mine_kept[number - 11] { keep_mine } else { "Use theirs" }
        tab.click(css("{box} button", text: answer))
        if answer == keep_mine { expected.set(week(number), mine.crates) }
      } else if mine.crates != mine.was {
        expect form.seen.has((number, theirs))
        expected.set(week(number), mine.crates)
      }
    }

    expect not tab.is_visible(keep_mine)
    save_unasked(tab)
    expect form.book() == expected
  })
}
