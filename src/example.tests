// The example in README.md, step by step. Its first week is week 9 here.
import test_tabs { BrowserTab, css }
import server/scenarios
import ./account { signed_in }
import ./helpers { fill_run, week_field }
import ./main { play }

// `crates` has the number of each week that's typed in, with its figure.
fn add_farm(tab: BrowserTab, name: Str, crates: [(Int, Int)]) {
  tab.click("Add an offer")
  tab.click("They aren't in the book yet")
  tab.type("Farm", name)
  tab.click("Add the grower")
  for (number, count) in crates { tab.type(week_field(number), "{count}") }
  tab.click("Add the offer")
  tab.click(css("h1 a", text: "Strawberries"))
}

test "a small late harvest outranks a large one at the peak, and is signed"
    with scenarios, test_tabs {
  play(() => {
    tab = signed_in("admin").open_tab("/")
    tab.click("Add a crop")
    tab.type("Crop", "Strawberries")
    fill_run(tab, 9, 12, 100)
    tab.click("Add the crop")
    expect tab.texts(css(".stats dd"))[0] == "400"

    add_farm(tab, "Ferme du Pic", [(10, 500)])
    add_farm(tab, "Ferme Tardive", [(11, 60), (12, 60)])
    expect tab.is_visible("Who could help")
    expect tab.texts(css(".ranking a")) == ["Ferme Tardive", "Ferme du Pic"]
    expect tab.texts(css(".credit b")) == ["120", "100"]
    expect tab.texts(css(".credit small")) == ["of 120 offered", "of 500 offered"]

    tab.click(css(".ranking a", text: "Ferme Tardive"))
    tab.click("Review and sign")
    tab.click("Sign the agreement")
    expect tab.texts(css(".stats dd"))[0] == "280"
    expect tab.texts(css("[aria-label=Signed] small")) == ["120 crates in W11–W12"]
  })
}
