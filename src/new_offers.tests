// Whose an offer's figures are, until they're saved.
import test_tabs { BrowserTab, css }
import server/scenarios { TestClient, wait }
import ../share/prices { Price }
import ./account { joined, signed_in }
import ./books { ThreeFarms }
import ./crops
import ./helpers {
  add_crop, add_grower, by_week, figures, grower_named, offered, play_doubled_book, price_field,
  record_offer, rename_grower, set_need, typed, week_field,
}
import ./main { play }

// Goes to the form for a new offer by way of the grower's own screen.
fn open_form_for(tab: BrowserTab, grower_name: Str) {
  tab.click("Growers")
  tab.click(grower_name)
  tab.click("Add an offer")
  tab.click(css("[role=menuitem]"))
}

fn choose(tab: BrowserTab, grower_name: Str) {
  tab.type("Grower", grower_name.replace("Ferme ", ""))
  tab.click(css("[role=option]", text: grower_name))
}

fn type_figures(tab: BrowserTab) {
  tab.type(price_field, "17")
  tab.type(week_field(10), "40")
}

// The grower, the price, and the crates in weeks 10 and 11.
fn form_of(tab: BrowserTab) -> List<Text> {
  [tab.value("Grower"), tab.value(price_field), figures(tab)[0], figures(tab)[1]]
}

// Each grower who has an offer, with its price and its crates.
fn offers_of(reader: TestClient, crop: Str) -> List<(Text, Price?, Int)> {
  reader.send(Server.crops.get(crop)).sources.map(it => (it.grower, it.price, it.offered.total()))
}

test "figures come back under the grower that was chosen" with scenarios, test_tabs {
  (is_from_crop, is_reloaded) = (each(false, true), each(false, true))
  is_typed_first = each(false, true)
  play(() => {
    (ann, crop) = (joined("ann"), ThreeFarms.listed(signed_in("admin")).crop)
    tab = ann.open_tab("/crops/{crop}")
    if is_from_crop { tab.click("Add an offer") } else { open_form_for(tab, "Ferme Alpha") }
    if is_typed_first { type_figures(tab) }
    choose(tab, "Ferme Beta")
    if not is_typed_first { type_figures(tab) }
    if is_reloaded {
      tab.reload()
    } else {
      tab.click("Growers")
      tab.back()
    }

    expect form_of(tab) == ["Ferme Beta", "17", "40", ""]
    tab.click("Add the offer")
    expect offers_of(ann, crop) == [("Ferme Beta", 17, 40), ("Ferme Dubois", none, 140)]
  })
}

test "one grower's figures wait while another's offer is added" with scenarios, test_tabs {
  play(() => {
    (ann, farms) = (joined("ann"), ThreeFarms.listed(signed_in("admin")))
    tab = ann.open_tab("/")
    open_form_for(tab, "Ferme Alpha")
    type_figures(tab)
    open_form_for(tab, "Ferme Beta")
    expect form_of(tab) == ["Ferme Beta", "", "", ""]
    expect not tab.screen().contains("You typed this earlier")
    tab.type(week_field(11), "25")
    tab.click("Add the offer")
    expect by_week(offered(ann, farms.crop, farms.beta)) == [(11, 25)]
    open_form_for(tab, "Ferme Alpha")
    expect form_of(tab) == ["Ferme Alpha", "17", "40", ""]
  })
}

test "figures don't show on another crop's form, or before their grower is chosen"
    with scenarios, test_tabs {
  play(() => {
    manager = signed_in("admin")
    ThreeFarms { crop, alpha, .. } = ThreeFarms.listed(manager)
    leeks = add_crop(manager, "Leeks", 10, [100; 5])
    tab = joined("ann").open_tab("/crops/{crop}/new-offer?grower={alpha}")
    type_figures(tab)
    tab.click("Growers")
    tab.visit("/crops/{leeks}/new-offer?grower={alpha}")
    expect form_of(tab) == ["Ferme Alpha", "", "", ""]
    tab.visit("/crops/{crop}/new-offer")
    expect form_of(tab) == ["", "", "", ""]
    choose(tab, "Ferme Alpha")
    expect form_of(tab) == ["Ferme Alpha", "17", "40", ""]
  })
}

test "figures stay, with no grower, when a colleague adds that grower's offer"
    with scenarios, test_tabs {
  play(() => {
    manager = signed_in("admin")
    ThreeFarms { crop, alpha, .. } = ThreeFarms.listed(manager)
    tab = joined("ann").open_tab("/crops/{crop}/new-offer?grower={alpha}")
    type_figures(tab)
    record_offer(manager, crop, alpha, 11, [5])
    wait(3s)
    expect form_of(tab) == ["", "17", "40", ""]
    tab.click("Add the offer")
    expect tab.texts(css(".field-error")) == ["This is required."]
    expect by_week(offered(manager, crop, alpha)) == [(11, 5)]
  })
}

test "figures follow a name that's typed in full, however soon they're sent"
    with scenarios, test_tabs {
  is_by_enter = each(true, false)
  play(() => {
    (ann, crop) = (joined("ann"), ThreeFarms.listed(signed_in("admin")).crop)
    tab = ann.open_tab("/")
    open_form_for(tab, "Ferme Alpha")
    type_figures(tab)
    tab.type("Grower", "Ferme Beta")
    if is_by_enter { tab.press("enter") } else { tab.click("Add the offer") }
    expect offers_of(ann, crop) == [("Ferme Beta", 17, 40), ("Ferme Dubois", none, 140)]
    open_form_for(tab, "Ferme Alpha")
    expect form_of(tab) == ["Ferme Alpha", "", "", ""]
  })
}

test "figures that follow to a grower leave that grower's earlier ones to go back to"
    with scenarios, test_tabs {
  play(() => {
    _ = ThreeFarms.listed(signed_in("admin"))
    tab = joined("ann").open_tab("/")
    open_form_for(tab, "Ferme Beta")
    tab.type(week_field(11), "25")
    open_form_for(tab, "Ferme Alpha")
    type_figures(tab)
    choose(tab, "Ferme Beta")
    expect form_of(tab) == ["Ferme Beta", "17", "40", ""]
    tab.click("Continue here")
    expect form_of(tab) == ["Ferme Beta", "", "", "25"]
  })
}

test "figures follow to a new grower, even if that form is reloaded" with scenarios, test_tabs {
  play(() => {
    _ = ThreeFarms.listed(signed_in("admin"))
    tab = joined("ann").open_tab("/")
    open_form_for(tab, "Ferme Alpha")
    type_figures(tab)
    tab.click("They aren't in the book yet")
    tab.reload()
    tab.type("Farm", "Late")
    tab.click("Add the grower")
    tab.reload()
    expect form_of(tab) == ["Late", "17", "40", ""]
    open_form_for(tab, "Ferme Alpha")
    expect form_of(tab) == ["Ferme Alpha", "", "", ""]
  })
}

test "figures stay on the earlier form if the season changes while a grower is added"
    with scenarios, test_tabs {
  play(() => {
    manager = signed_in("admin")
    crop = ThreeFarms.listed(manager).crop
    tab = joined("ann").open_tab("/")
    open_form_for(tab, "Ferme Alpha")
    type_figures(tab)
    tab.click("They aren't in the book yet")
    set_need(manager, crop, typed(10, [100; 6]))
    tab.type("Farm", "Late")
    tab.click("Add the grower")
    expect form_of(tab) == ["Late", "", "", ""]
    open_form_for(tab, "Ferme Alpha")
    tab.click("Continue here")
    expect form_of(tab) == ["Ferme Alpha", "17", "40", ""]
  })
}

test "two doubles with one spelling each get their own offer" with scenarios, test_tabs {
  play_doubled_book(() => {
    manager = signed_in("admin")
    ids = ["Les Chênes", "les chenes"].map(name => grower_named(manager, name))
    rename_grower(manager, ids[1], "Les Chênes")
    (crop, id) = (add_crop(manager, "Kale", 10, [50, 50]), ids[each(0, 1)])
    tab = manager.open_tab("/crops/{crop}/new-offer?grower={id}")
    type_figures(tab)
    tab.click("Add the offer")
    expect by_week(offered(manager, crop, id)) == [(10, 40)]
  })
}

// ## Any way round the forms

type Which = Int where 0 <= it <= 2
type Few = Int where 1 <= it <= 9

type Step =
  | type_in(Few)
  | open_from_grower(Which)
  | open_from_crop
  | choose(Which)
  | add_grower
  | reload
  | leave_and_go_back
  | cancel

// The figure that's unsaved for each grower, by name. The name is blank until one is chosen.
data Unsaved { figures: Map<Text, Int> = Map(), chosen: Text = "" }

fn Unsaved.follow(edit self, name: Text) {
  if @figures.swap_remove(@chosen) is some(figure) { @figures[name] = figure }
  @chosen = name
}

fn Unsaved.expect_on(self, tab: BrowserTab) {
  text = @figures.get(@chosen).map(it => "{it}") else ""
  expect form_of(tab) == [@chosen, text, text, ""]
  expect text != "" or not tab.screen().contains("You typed this earlier")
}

test "figures only show, and are only saved, under the grower that they're for" (steps: [Step; 10])
    with scenarios, test_tabs {
  set_time_limit(5m)
  play(() => {
    (ann, crop) = (joined("ann"), ThreeFarms.listed(signed_in("admin")).crop)
    _ = add_grower(ann, "Ferme Gamma")
    names: List<Text> = ["Ferme Alpha", "Ferme Beta", "Ferme Gamma"]
    tab = ann.open_tab("/crops/{crop}/new-offer")
    var unsaved = Unsaved {}
    for i, step in steps {
      match step {
        :type_in(figure) => {
          for field in [Text(price_field), week_field(10)] { tab.type(field, "{figure}") }
          unsaved.figures[copy unsaved.chosen] = figure
        }
        :open_from_grower(which) => {
          open_form_for(tab, names[which])
          unsaved.chosen = names[which]
        }
        :open_from_crop | :cancel => {
          if step is :cancel {
            tab.click("Cancel")
            _ = unsaved.figures.swap_remove(copy unsaved.chosen)
          }

          tab.visit("/crops/{crop}")
          tab.click("Add an offer")
          unsaved.chosen = ""
        }
        :choose(which) => {
          // A grower who would then have two drafts has a test of their own.
          if unsaved.figures.has(unsaved.chosen) and unsaved.figures.has(names[which]) { continue }
          choose(tab, names[which])
          unsaved.follow(names[which])
        }
        :add_grower => {
          tab.click("They aren't in the book yet")
          tab.type("Farm", "New {i}")
          tab.click("Add the grower")
          unsaved.follow("New {i}")
        }
        :reload => tab.reload()
        :leave_and_go_back => {
          tab.click("Growers")
          tab.back()
        }
      }

      unsaved.expect_on(tab)
    }

    for name in names {
      unsaved.chosen = name
      open_form_for(tab, name)
      unsaved.expect_on(tab)
      tab.click("Add the offer")
      figure = unsaved.figures.get(name)
      expect offers_of(ann, crop).first_where(it => it.0 == name) is some((_, price, crates))
        and price?.units == figure.map(it => it * 100)
        and crates == (figure else 0)
    }
  })
}
