// The second look, which the screens for signing, amending and moving share.
import test_tabs { css }
import server/scenarios { wait }
import ./account { joined, signed_in }
import ./books { ThreeFarms }
import ./crops
import ./helpers { change_offer, look_again, sign_now, week_field }
import ./main { play }

const look_first = "First have another look at what has changed, above."

test "each screen waits for another look, whatever its address said and through a reload"
    with scenarios, test_tabs {
  (screen, main_button) = each(
    ("sign", "Sign the agreement"),
    ("amend", "Save the amendment"),
    ("move", "Confirm the move"),
  )
  play(() => {
    manager = signed_in("admin")
    ThreeFarms { crop, dubois, .. } = ThreeFarms.listed(manager)
    if screen == "amend" { sign_now(manager, crop, dubois) }
    tab = manager.open_tab("/crops/{crop}/offers/{dubois}/{screen}?seen=999")
    expect not tab.is_visible(look_again) and not tab.is_visible(look_first)

    change_offer(joined("ann"), crop, dubois, 10, [80, 5, 60])
    wait(3s)
    for _ in 0..2 {
      expect tab.is_visible(look_first) and tab.is_disabled(main_button)
      expect tab.texts(css(".what"))
        == ["ann changed the offer from Ferme Dubois to 145 crates (it was 140)."]
      tab.reload()
    }

    tab.click(look_again)
    for _ in 0..2 {
      expect not tab.is_visible(look_first) and not tab.is_visible(look_again)
      expect not tab.is_disabled(main_button)
      tab.reload()
    }
  })
}

test "a save that changes nothing doesn't stop a signing" with scenarios, test_tabs {
  play(() => {
    manager = signed_in("admin")
    ThreeFarms { crop, dubois, .. } = ThreeFarms.listed(manager)
    signing = manager.open_tab("/crops/{crop}/offers/{dubois}/sign")
    other = manager.open_tab("/crops/{crop}/offers/{dubois}/edit")
    other.type(week_field(11), "0")
    other.click("Save")
    expect other.is_visible("Change the offer")
    other.visit("/crops/{crop}/need")
    other.click("Save")
    expect other.is_visible("Change the need")
    wait(3s)
    expect manager.send(Server.crops.story(crop)).size == 2 and not signing.is_visible(look_again)
    signing.click("Sign the agreement")
    expect manager.send(Server.crops.get(crop)).source(dubois)?.agreed.total() == 140
  })
}
