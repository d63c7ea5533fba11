import test_tabs { BrowserTab, css }
import server/scenarios { TestClient, wait }
import ./account { joined, signed_in }
import ./books { add_half_signed_crop, TwoFarms }
import ./crops
import ./helpers {
  add_crop, add_grower, add_offer, change_offer, figures, fill_run, price_field, sign_now, typed,
  week_field,
}
import ./main { play }
import ./plans
import ./growers

test "an offer's form covers the season, and any weeks outside it" with scenarios, test_tabs {
  play(() => {
    (ann, crop) = (joined("ann"), add_crop(signed_in("admin"), "Leeks", 10, [50, 50, 50]))
    grower = add_offer(ann, crop, "Bel Air", 12, [7, 8])
    cells_now = ann.send(Server.offers.form(crop, grower)).crates
    expect cells_now.map(cell => cell.crates else 0) == [0, 0, 7, 8]
    tab = ann.open_tab("/crops/{crop}/offers/{grower}/edit")
    expect figures(tab) == ["", "", "7", "8"]
    tab.type(week_field(13), "")
    expect figures(tab) == ["", "", "7", ""]
  })
}

test "a grower has one offer for a crop, and both have to be in the book" with scenarios {
  play(() => {
    (manager, ann) = (signed_in("admin"), joined("ann"))
    crop = add_crop(manager, "Leeks", 10, [50])
    grower = add_offer(ann, crop, "Bel Air", 10, [7])
    expect ann.send(Server.offers.add(crop, grower, TermsForm {})) fails e
      and e.message == "Bel Air already has an offer for Leeks."
    expect ann.send(Server.offers.add("gone", grower, TermsForm {})) fails e
      and e.kind is :not_found
    expect ann.send(Server.offers.add(crop, "gone", TermsForm {})) fails e and e.kind is :not_found
    expect manager.send(Server.plans.remove(crop, Seen.of(2))) fails e
      and e.message.contains("Growers have made offers")
  })
}

test "one buyer's change to an offer doesn't overwrite another's" with scenarios {
  play(() => {
    (ann, bo) = (joined("ann"), joined("bo"))
    crop = add_crop(signed_in("admin"), "Leeks", 10, [50])
    grower = add_offer(ann, crop, "Bel Air", 10, [7])
    opened = ann.send(Server.offers.form(crop, grower))
    change_offer(bo, crop, grower, 10, [8])
    late = Edit.of(opened, TermsForm { crates: typed(10, [9]) })
    expect ann.send(Server.offers.update(crop, grower, late)) fails e
      and e.code == "changed_elsewhere"
    expect ann.send(Server.offers.form(crop, grower)).crates == typed(10, [8])
  })
}

test "a signed offer can change down to what's agreed, and not in price" with scenarios {
  play(() => {
    (manager, ann) = (signed_in("admin"), joined("ann"))
    (farms, person) = (TwoFarms.part_signed(manager), each(manager, ann))
    TwoFarms { crop, martin, .. } = farms
    (before, saved) = (ann.send(Server.crops.get(crop)), ann.send(Server.offers.form(crop, martin)))
    expect change_offer(person, crop, martin, 10, [150, 79, 60]) fails e
      and e.message.contains("signed for 80 in W11")
    expect change_offer(person, crop, martin, 10, [150, 150]) fails e
      and e.message.contains("signed for 60 in W12")
    repriced = Edit.of(saved, TermsForm { ..saved, price: each(prices.typed(17.49), none) })
    expect person.send(Server.offers.update(crop, martin, repriced)) fails e
      and e.message == "This offer is signed, so its price can't change."
    expect ann.send(Server.crops.get(crop)) == before

    change_offer(person, crop, martin, 10, [150, 80, 60, 45])
    expect farms.crates(ann, martin) == ([150, 80, 60, 45], [100, 80, 60, 0])
  })
}

// ## Through the page

test "a signed offer's form shows what's agreed, and refuses less at its week"
    with scenarios, test_tabs {
  play(() => {
    TwoFarms { crop, martin, .. } = TwoFarms.part_signed(signed_in("admin"))
    tab = joined("ann").open_tab("/crops/{crop}/offers/{martin}")
    tab.click("Change the offer")
    expect tab.texts(css(".week-fields small:not(.shortage)"))
      == ["100 agreed", "80 agreed", "60 agreed"]
    expect tab.count(css("input[readonly][inputmode=decimal]")) == 1
    tab.type(week_field(11), "79")
    tab.click("Save")
    expect tab.attribute(week_field(11), "aria-invalid") == "true"
    tab.type(week_field(11), "80")
    tab.click("Save")
    expect tab.has_text(css("hgroup"), "240 crates in W10–W12 · 50 spare")
  })
}

test "a price that was typed before a signing is refused, and can be put back"
    with scenarios, test_tabs {
  play(() => {
    manager = signed_in("admin")
    TwoFarms { crop, martin, .. } = TwoFarms.offering(manager)
    tab = joined("ann").open_tab("/crops/{crop}/offers/{martin}/edit")
    tab.type(price_field, "19")
    tab.type(week_field(13), "45")
    sign_now(manager, crop, martin)
    wait(3s)
    tab.click("Save")
    expect tab.texts(css(".field-error")) == ["This offer is signed, so its price can't change."]
    tab.type(price_field, "17,5")
    tab.click("Save")
    expect tab.has_text(css("hgroup"), "360 crates in W10–W12 · 45 spare · €17.50 a crate")
  })
}

test "a buyer adds a new grower's offer from the crop, and changes it" with scenarios, test_tabs {
  play(() => {
    tab = joined("ann").open_tab("/crops/{add_half_signed_crop(signed_in("admin"))}")
    tab.click("Add an offer")
    expect tab.texts(css(".week-fields small")) == ["80 short", "30 short", "100 short"]
    tab.click("They aren't in the book yet")
    tab.type("Farm", "Late")
    tab.click("Add the grower")

    tab.type(price_field, "17.5")
    fill_run(tab, 11, 13, 40)
    tab.click("Add the offer")
    expect tab.has_text(css("hgroup"), "120 crates in W11–W13 · €17.50 a crate")
    expect tab.texts(css(".stats dd"))[0] == "70"

    tab.click("Change the offer")
    tab.type(week_field(9), "5")
    tab.click("Save")
    expect tab.texts(css(".stats dd"))[0] == "75"
    expect tab.is_visible("ann changed the offer from Late to 125 crates (it was 120).")
  })
}

test "an offer needs a grower, who can be found by typing" with scenarios, test_tabs {
  play(() => {
    (manager, ann) = (signed_in("admin"), joined("ann"))
    (leeks, kale) = (add_crop(manager, "Leeks", 10, [50]), add_crop(manager, "Kale", 10, [5]))
    _ = add_offer(ann, kale, "Étang Bleu", 10, [1])
    tab = ann.open_tab("/crops/{leeks}/new-offer")
    tab.click("Add the offer")
    expect tab.count(css(".field-error")) == 1
    tab.type("Grower", "etang")
    tab.press("enter")
    tab.click("Add the offer")
    expect tab.is_visible("Leeks from Étang Bleu")
  })
}

test "a grower's screen offers the crops that they haven't yet" with scenarios, test_tabs {
  play(() => {
    manager = signed_in("admin")
    (_, kale) = (add_crop(manager, "Leeks", 10, [50]), add_crop(manager, "Kale", 10, [5]))
    tab = manager.open_tab("/growers/{add_offer(manager, kale, "Bel Air", 10, [1])}")
    tab.click("Add an offer")
    expect tab.texts(css("[role=menuitem]")) == ["Leeks, 8 Mar to 14 Mar 2027"]
    tab.click("Leeks, 8 Mar to 14 Mar 2027")
    expect tab.value("Grower") == "Bel Air"
  })
}

test "a form that's open as a week ends still saves the later weeks" with scenarios, test_tabs {
  play(() => {
    crop = add_crop(signed_in("admin"), "Leeks", 9, [50, 50])
    grower = add_offer(joined("ann"), crop, "Bel Air", 9, [1, 2])
    wait(157h + 58m)  // It's now 23:58 on Sunday in France.
    tab = signed_in("ann").open_tab("/crops/{crop}/offers/{grower}/edit")
    tab.type(week_field(10), "30")
    wait(3m)
    expect tab.count(css(".week-fields input")) == 1
    tab.click("Save")  // The first press points out that the form has changed.
    tab.click("Save")
    expect tab.has_text(css("hgroup"), "30 crates in W10")
  })
}

test "an offer's weeks are still there once its grower has been added" with scenarios, test_tabs {
  play(() => {
    crop = add_crop(signed_in("admin"), "Leeks", 9, [50, 50])
    tab = joined("ann").open_tab("/crops/{crop}/new-offer")
    tab.type(price_field, "17.5")
    fill_run(tab, 10, 12, 40)
    tab.click("They aren't in the book yet")
    tab.type("Farm", "Late")
    tab.click("Add the grower")
    tab.click("Add the offer")
    expect tab.has_text(css("hgroup"), "120 crates in W10–W12 · €17.50 a crate")
  })
}

test "every form of weeks keeps what's typed until it's saved or canceled"
    with scenarios, test_tabs {
  (which, is_reloaded, is_saved) = (each(0..4), each(false, true), each(false, true))
  play(() => {
    manager = signed_in("admin")
    (leeks, kale) = (add_crop(manager, "Leeks", 9, [50]), add_crop(manager, "Kale", 9, [50]))
    grower = add_offer(manager, leeks, "Bel Air", 9, [1])
    forms: List<(Text, Text)> = [
      ("/new-crop", "Add the crop"),
      ("/crops/{leeks}/need", "Save"),
      ("/crops/{kale}/new-offer?grower={grower}", "Add the offer"),
      ("/crops/{leeks}/offers/{grower}/edit", "Save"),
    ]

    (address, save) = forms[which]
    tab = manager.open_tab(address)
    untouched = tab.texts(css("output"))
    if which == 0 { tab.type("Crop", "Melons") }
    fill_run(tab, 9, 11, 40)
    tab.type(week_field(11), "5")
    wait(3s)
    if is_reloaded {
      tab.reload()
    } else {
      tab.click("Growers")
      tab.back()
    }

    expect tab.texts(css("output")) == ["85 crates in all"]
    tab.click(if is_saved { save } else { "Cancel" })
    expect tab.address() != address
    tab.visit(address)
    if is_saved and save == "Save" {
      expect tab.texts(css("output")) == ["85 crates in all"]
    } else {
      expect tab.texts(css("output")) == untouched
    }
  })
}

// ## Typing a price

// Types a price and 40 crates on the form for a new offer or for a changed one, and sends it.
// Returns the crop's id and the grower's.
fn send_price(tab: BrowserTab, manager: TestClient, is_new: Bool, text: Str) -> (Text, Text) {
  name = "Number {manager.send(Server.growers.list()).size}"
  crop = add_crop(manager, name, 10, [50])
  grower = add_grower(manager, name)
  if is_new {
    tab.visit("/crops/{crop}/new-offer?grower={grower}")
  } else {
    manager.send(Server.offers.add(crop, grower, TermsForm { price: prices.typed(3) }))
    tab.visit("/crops/{crop}/offers/{grower}/edit")
  }

  tab.type(week_field(10), "40")
  tab.type(price_field, text)
  tab.click(if is_new { "Add the offer" } else { "Save" })
  (crop, grower)
}

test "a comma or a point marks a price's cents" with scenarios, test_tabs {
  set_time_limit(2m)
  is_new = each(true, false)
  play(() => {
    manager = signed_in("admin")
    tab = manager.open_tab("/")
    cases: List<(Text, prices.Price?)> = [
      ("17,50", 17.50), ("17,5", 17.50), ("17.50", 17.50), ("0,05", 0.05), ("1250", 1250),
      ("1250,00", 1250), ("10000,00", 10_000), ("0", 0), (" 17,50 ", 17.50), ("１７", 17),
      ("0,50", 0.50), ("1000", 1000), ("", none),
    ]

    for (text, price) in cases {
      (crop, grower) = send_price(tab, manager, is_new, text)
      saved = manager.send(Server.crops.get(crop))
      expect saved.source(grower) is some(source)
        and source.price == price
        and source.offered.total() == 40

      tab.click("Change the offer")
      tab.click("Save")
      expect tab.is_visible("Change the offer") and manager.send(Server.crops.get(crop)) == saved
    }
  })
}

const with_letters: List<Str> = ["0e50", "1e3", "1E2", "1,e1", "17e50"]

test "a price that could be misread is refused at its field" with scenarios, test_tabs {
  set_time_limit(2m)
  is_new = each(true, false)
  play(() => {
    manager = signed_in("admin")
    tab = manager.open_tab("/")
    for text in ["6,500", "1,250", "1.250", "1,250.00", "10000,01", "-1"] + with_letters {
      (crop, _) = send_price(tab, manager, is_new, text)
      expect manager.send(Server.crops.story(crop)).size == if is_new { 1 } else { 2 }
      expect tab.attribute(price_field, "aria-invalid") == "true"
      expect tab.texts(css(".field-error")) is [message]
        and (message == "Enter a price from €0 to €10,000.") == (text is "10000,01" | "-1")
      expect tab.value(week_field(10)) == "40"
    }
  })
}

test "a price that's sent straight to the server is read as it is on the page" with scenarios {
  (is_new, text) = (each(true, false), each(with_letters + ["0,50"]))
  play(() => {
    manager = signed_in("admin")
    crop = add_crop(manager, "Leeks", 10, [50])
    grower = add_grower(manager, "Bel Air")
    if not is_new { manager.send(Server.offers.add(crop, grower, TermsForm {})) }
    typed_terms = TermsForm { price: prices.typed(77.77) }
    call = if is_new {
      manager.new_call(Server.offers.add(crop, grower, typed_terms))
    } else {
      saved = manager.send(Server.offers.form(crop, grower))
      manager.new_call(Server.offers.update(crop, grower, Edit.of(saved, typed_terms)))
    }

    reply = manager.post(call.path, call.body.replace("77.77", text))
    saved_price = manager.send(Server.crops.get(crop)).source(grower)?.price
    if text == "0,50" {
      expect reply.status() == 200 and saved_price == 0.50
    } else {
      expect reply.status() == 400 and saved_price is none
    }
  })
}

type Digit = Int where 0 <= it <= 9
type WholeEuros = Int where 0 <= it <= 11_000
type UpToThree = Int where 0 <= it <= 3

// The euros are followed by up to two groups, each a comma or a point and then up to three digits.
test "a price is saved as its euros and cents, or not at all" (
  is_new: Bool,
  drawn: [(WholeEuros, [(Bool, [Digit; 3], UpToThree)?; 2]); 3],
) with scenarios, test_tabs {
  set_time_limit(5m)
  play(() => {
    manager = signed_in("admin")
    tab = manager.open_tab("/")
    for (euros, choices) in drawn {
      groups = choices.filter_map(it => it).map(((is_comma, digits, count)) => {
        (if is_comma { "," } else { "." }, digits[..count].map(it => Int(it)))
      })

      text = "{euros}"
        + groups.map(((mark, digits)) => mark + digits.map(it => "{it}").join("")).join("")
      after_mark = groups.flat_map(group => group.1)
      cents = euros * 100 + (after_mark.get(0) else 0) * 10 + (after_mark.get(1) else 0)
      (crop, grower) = send_price(tab, manager, is_new, text)
      saved = manager.send(Server.crops.get(crop)).source(grower)?.price.map(it => it.units)
      if groups.size <= 1 and after_mark.size <= 2 and cents <= 1_000_000 {
        expect saved == cents
      } else {
        expect saved == if is_new { none } else { some(300) }
      }
    }
  })
}
