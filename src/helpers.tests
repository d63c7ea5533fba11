// What the scenes share. Each begins on Monday, March 1, 2027, which is in week 9.
import calls { Edit, Seen }
import test_tabs { BrowserTab, css }
import time
import server/scenarios { TestClient, anonymous, checkpoint }
import ../share/cells
import ../share/cells { Cell }
import ../share/moves { Shift }
import ../share/prices { Price }
import ../share/weekly { Crates, Weekly }
import ../share/weeks { Week }
import ./account { mailed_code }
import ./book { Profile }
import ./offers { OfferSeen, TermsForm }
import ./plans { PlanForm }
import ./growers
import ./dossiers
import ./crops
import ./agreements
import ./main { play_on }
import ./overview
import ./reset

// The week of 2027 that has this number.
pub fn week(number: Int) -> Week { 2_974 + number }

expect weeks.dated_label(week(9)) == "W9, 1 Mar"

pub fn march(day: Int) -> time.Date { time.Date.of(2027, 3, day) else panic("that's a date") }

const mixed_start: [u8] = embed "../test/mixed_book/state.0"
const mixed_log: [u8] = embed "../test/mixed_book/state.1"
const mixed_end: [u8] = embed "../test/mixed_book/state.end"

const whole_start: [u8] = embed "../test/whole_book/state.0"
const whole_log: [u8] = embed "../test/whole_book/state.1"
const whole_end: [u8] = embed "../test/whole_book/state.end"

const doubled_start: [u8] = embed "../test/doubled_book/state.0"
const doubled_log: [u8] = embed "../test/doubled_book/state.1"
const doubled_end: [u8] = embed "../test/doubled_book/state.end"

// Runs a scene on the book that test/mixed_book/README.md describes.
pub fn play_mixed_book(scene: fn()) { play_saved(mixed_start, mixed_log, mixed_end, scene) }

// The same for test/whole_book/README.md.
pub fn play_whole_book(scene: fn()) { play_saved(whole_start, whole_log, whole_end, scene) }

// The same for test/doubled_book/README.md.
pub fn play_doubled_book(scene: fn()) { play_saved(doubled_start, doubled_log, doubled_end, scene) }

fn play_saved(start: [u8], log: [u8], end: [u8], scene: fn()) {
  files: [(Str, [u8])] = [("data/state.0", start), ("data/state.1", log), ("data/state.end", end)]
  play_on(files, () => {
    // A scene can't check a password that the built server saved.
    since = checkpoint()
    anonymous().send(Server.reset.send_link("admin@example.com"))
    anonymous().send(Server.reset.set_password(mailed_code("admin", since), "a-password"))
    scene()
  })
}

pub fn crop_named(reader: TestClient, name: Str) -> Text {
  current = reader.send(Server.overview.get()).current
  copy (current.first_where(it => it.name == name) else panic("not listed")).crop_id
}

pub fn grower_named(reader: TestClient, name: Str) -> Text {
  everyone = reader.send(Server.growers.list())
  copy (everyone.first_where(it => it.name == name) else panic("not listed")).id
}

// A form's cells, from the week that has the number `first`.
pub fn typed(first: Int, crates: [Crates]) -> List<Cell> {
  cells.spanning(Weekly.starting(week(first), crates))
}

pub fn add_crop(manager: TestClient, name: Str, first: Int, need: [Crates]) -> Text {
  manager.send(Server.plans.add(PlanForm { name, need: typed(first, need) }))
}

pub fn add_grower(buyer: TestClient, name: Str, town: Str = "") -> Text {
  buyer.send(Server.growers.add(Profile { name, town }))
}

// For a grower who is in the book already.
pub fn record_offer(
  buyer: TestClient,
  crop: Str,
  grower: Str,
  first: Int,
  crates: [Crates],
  price: Price? = none,
) {
  terms = TermsForm { crates: typed(first, crates), price: prices.typed(price) }
  buyer.send(Server.offers.add(crop, grower, terms))
}

// Adds a grower along with their offer, and returns the grower's id.
pub fn add_offer(
  buyer: TestClient,
  crop: Str,
  name: Str,
  first: Int,
  crates: [Crates],
  town: Str = "",
  price: Price? = none,
) -> Text {
  grower = add_grower(buyer, name, town: town)
  record_offer(buyer, crop, grower, first, crates, price: price)
  grower
}

pub fn change_offer(buyer: TestClient, crop: Str, grower: Str, first: Int, crates: [Crates]) {
  saved = buyer.send(Server.offers.form(crop, grower))
  change = Edit.of(saved, TermsForm { ..saved, crates: typed(first, crates) })
  _ = buyer.send(Server.offers.update(crop, grower, change))
}

pub fn seen_offer(buyer: TestClient, crop: Str, grower: Str) -> Seen<OfferSeen> {
  Seen.of(buyer.send(Server.dossiers.get(crop, grower)).seen)
}

// A negative offset is earlier.
pub fn shift_by(offset: Int) -> Shift {
  Shift { direction: if offset > 0 { :later } else { :earlier }, weeks: offset.abs() }
}

// Moves a harvest, from a screen that has only just been opened.
pub fn move_now(buyer: TestClient, crop: Str, grower: Str, offset: Int) {
  buyer.send(Server.offers.move_harvest(seen_offer(buyer, crop, grower), shift_by(offset)))
}

pub fn revision_of(client: TestClient, crop: Str) -> Seen<Int> {
  Seen.of(client.send(Server.crops.get(crop)).revision)
}

pub fn whole_offer(client: TestClient, crop: Str, grower: Str) -> List<Cell> {
  client.send(Server.offers.form(crop, grower)).crates
}

// Signs the whole offer, from a screen that has only just been opened.
pub fn sign_now(manager: TestClient, crop: Str, grower: Str) {
  crates = whole_offer(manager, crop, grower)
  manager.send(Server.agreements.sign(crop, grower, revision_of(manager, crop), crates))
}

pub fn sign_part(manager: TestClient, crop: Str, grower: Str, first: Int, crates: [Crates]) {
  manager.send(
    Server.agreements.sign(crop, grower, revision_of(manager, crop), typed(first, crates))
  )
}

// Amends for "Frost", from a screen that has only just been opened.
pub fn amend_now(
  manager: TestClient,
  crop: Str,
  grower: Str,
  first: Int,
  crates: [Crates],
  can_still_supply: Bool? = true,
) {
  (revision, cells_typed) = (revision_of(manager, crop), typed(first, crates))
  _ = manager.send(
    Server.agreements.amend(crop, grower, revision, cells_typed, "Frost", can_still_supply)
  )
}

// A grower's crates in the remaining weeks, which their own screen and the crop's have to agree on.
pub fn offered(reader: TestClient, crop: Str, grower: Str) -> Weekly {
  crates = reader.send(Server.dossiers.get(crop, grower)).offered
  expect reader.send(Server.crops.get(crop)).source(grower)?.offered == crates
  crates
}

// The number of each week that has crates, with those crates.
pub fn by_week(crates: Weekly) -> List<(Int, Int)> {
  crates.weeks().map(it => (weeks.number(it), Int(crates.at(it))))
}

pub fn set_need(manager: TestClient, id: Str, need: List<Cell>) {
  saved = manager.send(Server.plans.form(id))
  _ = manager.send(Server.plans.update(id, Edit.of(saved, PlanForm { ..saved, need })))
}

pub fn end_now(manager: TestClient, crop: Str, grower: Str) {
  manager.send(Server.agreements.end(seen_offer(manager, crop, grower), "Frost."))
}

pub fn rename(person: TestClient, name: Str) {
  _ = person.send(Server.account.rename(Edit.of(person.send(Server.account.my_name()), name)))
}

pub fn rename_grower(buyer: TestClient, grower: Str, name: Str) {
  saved = buyer.send(Server.growers.get(grower)).profile
  _ = buyer.send(Server.growers.update(grower, Edit.of(saved, Profile { ..saved, name })))
}

// ## On the page

pub const price_field = "Price of a crate in €"
pub const look_again = "I've had another look"

// The label of the field for the week that has this number.
pub fn week_field(number: Int) -> Text { "Crates in {weeks.dated_label(week(number))}" }

expect [9, 10, 11, 12, 13, 14, 16, 17, 38].map(week_field) == [
  "Crates in W9, 1 Mar", "Crates in W10, 8 Mar", "Crates in W11, 15 Mar", "Crates in W12, 22 Mar",
  "Crates in W13, 29 Mar", "Crates in W14, 5 Apr", "Crates in W16, 19 Apr", "Crates in W17, 26 Apr",
  "Crates in W38, 20 Sep",
]

// What's in each week's field.
pub fn figures(tab: BrowserTab) -> List<Text> {
  List.filled_by(tab.count(css(".week-fields input")), i => {
    tab.value(css(".week-fields > :nth-child({i + 1}) input"))
  })
}

// Fills the weeks from the one that has the number `first` to the one that has `last`.
pub fn fill_run(tab: BrowserTab, first: Int, last: Int, crates: Int) {
  tab.type("From", week_option(first))
  tab.type("To", week_option(last))
  tab.type("Crates a week", "{crates}")
  tab.click("Fill")
}

fn week_option(number: Int) -> Text {
  "{weeks.dated_label(week(number))} {weeks.monday(week(number)).year}"
}

expect week_option(14) == "W14, 5 Apr 2027" and week_option(9 + 104) == "W9, 26 Feb 2029"
