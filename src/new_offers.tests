// Whose an offer's figures are, until they're saved.
import test_tabs { BrowserTab, css }
import server/scenarios { TestClient }
import ../share/prices { Price }
import ./account { joined, signed_in }
import ./crops
import ./helpers { figures, grower_named, offered, ThreeFarms, week_field }
import ./main { play }

const price_field = "Price of a crate in €"

fn add_offer_from(tab: BrowserTab, grower_name: Str) {
  tab.click("Growers")
  tab.click(grower_name)
  tab.click("Add an offer")
  tab.click(css("[role=menuitem]"))
}

fn choose(tab: BrowserTab, grower_name: Str) {
  tab.type("Grower", grower_name.replace("Ferme ", ""))
  tab.click(css("[role=option]", text: grower_name))
}

fn type_figures(tab: BrowserTab) {
  tab.type(price_field, "17")
  tab.type(week_field(10), "40")
}

// The grower, the price, and the crates in weeks 10 and 11.
fn form_of(tab: BrowserTab) -> List<Text> {
  [tab.value("Grower"), tab.value(price_field), figures(tab)[0], figures(tab)[1]]
}

// Each grower who has an offer, with its price and its crates.
fn offers_of(reader: TestClient, crop: Str) -> List<(Text, Price?, Int)> {
  reader.send(Server.crops.get(crop)).sources.map(it => (it.grower, it.price, it.offered.total()))
}

test "figures come back under the grower that was chosen" with scenarios, test_tabs {
  (is_from_crop, is_reloaded) = (each(false, true), each(false, true))
  is_typed_first = each(false, true)
  play(() => {
    (ann, crop) = (joined("ann"), ThreeFarms.listed(signed_in("admin")).crop)
    tab = ann.open_tab("/crops/{crop}")
    if is_from_crop { tab.click("Add an offer") } else { add_offer_from(tab, "Ferme Alpha") }
    if is_typed_first { type_figures(tab) }
    choose(tab, "Ferme Beta")
    if not is_typed_first { type_figures(tab) }
    if is_reloaded {
      tab.reload()
    } else {
      tab.click("Growers")
      tab.back()
    }

    expect form_of(tab) == ["Ferme Beta", "17", "40", ""]
    tab.click("Add the offer")
    expect offers_of(ann, crop) == [("Ferme Beta", 17, 40), ("Ferme Dubois", none, 140)]
  })
}

test "one grower's figures wait while another's offer is added" with scenarios, test_tabs {
  play(() => {
    (ann, farms) = (joined("ann"), ThreeFarms.listed(signed_in("admin")))
    tab = ann.open_tab("/")
    add_offer_from(tab, "Ferme Alpha")
    type_figures(tab)
    add_offer_from(tab, "Ferme Beta")
    expect form_of(tab) == ["Ferme Beta", "", "", ""]
    expect not tab.screen().contains("You typed this earlier")
    tab.type(week_field(11), "25")
    tab.click("Add the offer")
    expect offered(ann, farms.crop, farms.beta) == [(11, 25)]
    add_offer_from(tab, "Ferme Alpha")
    expect form_of(tab) == ["Ferme Alpha", "17", "40", ""]
  })
}
