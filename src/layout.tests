// Measures screens in Chromium, on a laptop and on a phone.
import test_tabs { BrowserTab, css }
import server/scenarios
import ./account { signed_in }
import ./helpers { add_crop, crop_named, play_whole_book }

fn open_at(width: Int, address: Str) -> BrowserTab {
  tab = signed_in("admin").open_tab(address)
  tab.resize(width, 900)
  expect not tab.overflows_horizontally(css("html"))
  tab
}

fn strawberries() -> Text { "/crops/{crop_named(signed_in("admin"), "Strawberries")}" }

test "each figure that fills the season is beside its own grower" with scenarios, test_tabs {
  width = each(1_366, 390)
  play_whole_book(() => {
    tab = open_at(width, strawberries())
    expect tab.texts(css(".shortlist li"))[0] == "Les Coteaux Rouges Sample +731"
    figures = tab.bounding_boxes(css(".shortlist li b"))
    for i, row in tab.bounding_boxes(css(".shortlist li")) {
      expect row.y <= figures[i].y < row.y + 10.0
    }
  })
}

test "“overdue” can be read in full" with scenarios, test_tabs {
  width = each(1_366, 390)
  play_whole_book(() => {
    tab = open_at(width, "/")
    lines = tab.bounding_boxes(css("[aria-label='Follow-ups due'] small"))
    dates = tab.bounding_boxes(css("[aria-label='Follow-ups due'] .danger"))
    expect dates.size == 5
    for i, date in dates { expect date.x + date.width <= lines[i].x + lines[i].width }
  })
}

test "a chart has week numbers that don't overlap" with scenarios, test_tabs {
  (width, is_longest) = (each(1_366, 390), each(false, true))
  play_whole_book(() => {
    longest = add_crop(signed_in("admin"), "Potatoes", 9, [5; 53])
    tab = open_at(width, if is_longest { "/crops/{longest}" } else { strawberries() })
    numbers = tab.bounding_boxes(css(".week-number"))
    expect numbers.size >= 10 and numbers.all(number => number.height >= 12.0)
    for i in 1..numbers.size {
      expect numbers[i - 1].x + numbers[i - 1].width < numbers[i].x
    }
  })
}
