// These tests break each rule in `State.rules` on purpose. The mutations never do, so nothing else
// would notice if a rule were weakened or removed. The same works for a rule that you add.

import ../share/moves { Shift }
import ../share/weekly { Weekly }
import ./book {
  Amendment, Byline, Event, HarvestMove, Plan, Prices, Profile, Redefinition, Rewording, Terms,
}

// The tests are set in week 10, and the leeks are wanted from week 9.
const now = Moment.from_ms(68 * 86_400_000)

fn leeks(need: [weekly.Crates], revision: Int) -> Crop {
  Crop { plan: Plan { name: "Leeks", crate: "", need: Weekly.starting(9, need) }, revision }
}

const ann_as_buyer = Byline { author: "Ann", is_manager: false, grower: "A" }

fn entry_by(author_id: Str, byline: Byline? = ann_as_buyer) -> Private<Entry> {
  entry = Entry { event: :taken_over, at: now, grower_id: "open", revision: none, byline }
  Private(author_id, entry)
}

fn offer_of(crates: [weekly.Crates]) -> Offer {
  Offer { terms: Terms { crates: Weekly.starting(9, crates) }, buyer_id: "bo" }
}

fn signed(offered: [weekly.Crates], agreed: [weekly.Crates] = [], seen: Int = 7) -> Offer {
  Offer {
    ..offer_of(offered),
    stage: :signed,
    agreed: Weekly.starting(9, agreed),
    signed_on_revision: seen,
  }
}

fn ended(agreed: [weekly.Crates]) -> Offer {
  Offer { ..offer_of([5, 6, 7]), agreed: Weekly.starting(9, agreed) }
}

// Saves a grower's offer of leeks, and counts that as a change to their supply.
fn put_counted(edit db: State, grower_id: Str, offer: Offer) {
  db.offers.put(("leeks", grower_id), offer)
  _ = db.crops.update("leeks", crop => { crop.revision += 1 })
}

fn sample_state() -> State {
  var sample = State {}
  sample.names.insert("ann", "Ann")
  sample.name_holders.insert("ann", "ann")
  sample.name_holders.insert("bo", "bo")
  sample.crops.insert("leeks", leeks([50, 50, 50], 7))
  for id in ["open", "new", "signed", "later", "refused"] {
    sample.growers.insert(id, Private("bo", Grower { profile: Profile { name: "A" } }))
  }

  sample.offers.insert(("leeks", "open"), offer_of([5, 6, 7]))
  sample.offers.insert(("leeks", "signed"), signed([5, 6, 7], agreed: [5, 6, 7], seen: 3))
  sample.offers.insert(("leeks", "later"), signed([0, 0, 7], agreed: [0, 0, 7], seen: 4))
  sample.offers.insert(("leeks", "refused"), Offer { ..offer_of([5, 6, 7]), stage: :refused })
  sample.history.insert(("leeks", "1"), entry_by("bo"))
  sample.lost_names.insert("bo", Private("bo", "Bo"))
  sample
}

// Returns the first rule that's broken if Ann, in this role, makes this edit, and writes `event` in
// the history of each crop that's `recorded_on`.
fn broken_by(
  role: Role,
  recorded_on: [Str] = ["leeks", "kale"],
  event: Event = :taken_over,
  about: Str = "open",
  prices: Prices? = none,
  make_edit: fn(edit State),
) -> Text? {
  before = sample_state()
  var after = copy before, tx = saved_state.fake_tx("ann", now, role.rank())
  make_edit(edit after)
  author = after.names.get("ann") else ""
  byline = Byline { author, is_manager: role is :manager, grower: "A" }
  entry = Entry { event, at: now, grower_id: Text(about), revision: none, byline, prices }
  for crop_id in recorded_on { after.history.insert((crop_id, "9"), Private("ann", entry)) }
  saved_state.run_rules(before, after, edit tx)
  tx.broken_rule.map(error => "{error.text()}")
}

test "only a manager can set someone else's name" {
  expect broken_by(:buyer, db => db.names.put("ann", "Ann")) is none
  expect broken_by(:manager, db => db.names.put("bo", "Bo")) is none
  expect broken_by(:buyer, db => db.names.put("bo", "Bo"))
    == "only a manager can set someone else's name"
}

test "only a manager sets the crates wanted" {
  rule = "only a manager sets the crates wanted"
  expect broken_by(:manager, db => db.crops.put("leeks", leeks([50], 8))) is none
  expect broken_by(:buyer, db => db.crops.put(each("leeks", "more"), leeks([50], 8))) == rule
  expect broken_by(:buyer, db => db.crops.remove("leeks")) == rule
}

test "a new plan is a new revision" {
  rule = "a new plan is a new revision"
  expect broken_by(:manager, db => db.crops.put("leeks", leeks([50], 7))) == rule
  expect broken_by(:buyer, db => db.crops.put("leeks", leeks([50, 50, 50], 6))) == rule
}

test "the history is never rewritten, or written under another's name" {
  rule = "the history is never rewritten"
  expect broken_by(:buyer, db => db.history.put(("leeks", "2"), entry_by("ann"))) is none
  expect broken_by(:manager, db => db.history.put(("leeks", "1"), entry_by("ann"))) == rule
  expect broken_by(:manager, db => db.lost_names.put("bo", Private("bo", "Ann"))) == rule
  expect broken_by(:manager, db => db.history.remove(("leeks", "1"))) == rule
  expect broken_by(:manager, db => db.history.put(("leeks", "2"), entry_by("bo")))
    == "nobody writes in the history under another's name"
}

test "an entry has the names and the role of its day" {
  forged = each(
    none,
    some(Byline { ..ann_as_buyer, author: "Bo" }),
    some(Byline { ..ann_as_buyer, is_manager: true }),
    some(Byline { ..ann_as_buyer, grower: "B" }),
  )
  expect broken_by(:buyer, db => db.history.put(("leeks", "2"), entry_by("ann", byline: forged)))
    == "an entry has the names and the role of its day"
}

test "two people never write under one name" {
  rule = "a name never passes to someone else"
  expect broken_by(:buyer, db => db.name_holders.put("annie", "ann")) is none
  expect broken_by(:manager, db => db.name_holders.put("bo", "ann")) == rule
  expect broken_by(:manager, db => db.name_holders.remove("bo")) == rule

  name: UserName = each("Bo", "Not held")
  expect broken_by(:buyer, db => {
    db.names.put("ann", name)
    db.history.put(("leeks", "2"), entry_by("ann", byline: Byline { ..ann_as_buyer, author: name }))
  }) == "an author's name is theirs alone"
}

test "a change to a crop's supply is a new revision" {
  rule = "a change to a crop's supply is a new revision"
  key: (Text, Text) = ("leeks", "open")
  same = offer_of([5, 6, 7])
  expect broken_by(:buyer, db => put_counted(edit db, "open", offer_of([5, 6, 8]))) is none
  expect broken_by(:buyer, db => db.offers.put(key, Offer { ..same, stage: :ready })) is none
  expect broken_by(:buyer, db => db.offers.put(key, Offer { ..same, stage: :refused })) == rule
  expect broken_by(:buyer, db => db.offers.put(key, offer_of([5, 6, 8]))) == rule
  expect broken_by(:buyer, db => db.offers.put(("leeks", "new"), same)) == rule
  expect broken_by(:buyer, db => db.offers.remove(key)) == rule
}

test "an offer's crop and grower are in the book" {
  rule = "an offer's crop and grower are in the book"
  expect broken_by(:buyer, db => put_counted(edit db, "nobody", offer_of([1]))) == rule
  expect broken_by(:buyer, db => db.offers.put(("kale", "new"), offer_of([1]))) == rule

  stays = "a crop or a grower that has offers stays"
  expect broken_by(:buyer, db => db.growers.remove("new")) is none
  expect broken_by(:buyer, recorded_on: [], db => db.growers.remove("open")) == stays
  expect broken_by(:manager, db => db.crops.remove("leeks")) == stays
}

fn broken_by_saving(role: Role, grower_id: Str, offer: Offer) -> Text? {
  broken_by(role, db => put_counted(edit db, grower_id, offer))
}

test "only a manager signs, amends or ends an agreement" {
  rule = "only a manager signs, amends or ends an agreement"
  signing = signed([5, 6, 7], agreed: [0, 6, 7])
  expect broken_by_saving(:manager, "open", signing) is none
  expect broken_by_saving(:buyer, each("open", "new"), signing) == rule
  expect broken_by_saving(:manager, "signed", ended([5])) is none
  expect broken_by_saving(:buyer, "signed", ended([5])) == rule
  expect broken_by(:buyer, db => db.offers.remove(("leeks", "signed"))) == rule
}

test "a signing or an amendment has seen the latest revision" {
  expect broken_by_saving(:manager, "open", signed([5, 6, 7], agreed: [0, 6, 7], seen: each(6, 8)))
    == "a signing or an amendment has seen the latest revision"
}

test "the supply is within what's offered and signed, and stays so" {
  rule = "the supply is within what's offered and signed"
  expect broken_by_saving(:manager, "open", signed([5, 6, 7], agreed: [0, 9, 7])) == rule
  expect broken_by_saving(:manager, "open", signed([5, 6, 7], agreed: [0, 6, 7, 1])) == rule
  expect broken_by_saving(:manager, "open", signed([5, 6, 7], agreed: [0, 2])) is none
  expect broken_by_saving(:manager, "open", ended([0, 6, 7])) == rule
  expect broken_by_saving(:manager, "signed", ended([5, 6])) == rule
  expect broken_by_saving(:buyer, "signed", signed([5, 6, 6], agreed: [5, 6, 7], seen: 3)) == rule
}

test "a signed offer can gain crates, and that doesn't change its agreement" {
  expect broken_by_saving(:buyer, "signed", signed([5, 6, 9], agreed: [5, 6, 7], seen: 3)) is none
  expect broken_by_saving(:manager, "signed", signed([5, 6, 9], agreed: [5, 6, 9], seen: 3))
    == "a signing or an amendment has seen the latest revision"
}

test "a signed offer keeps its price, and ending it keeps its crates" {
  rule = "a signed offer stays, at its price"
  same = signed([5, 6, 7], agreed: [5, 6, 7], seen: 3)
  dearer = Offer { ..same, terms: Terms { ..same.terms, price: 20 } }
  expect broken_by_saving(:manager, "signed", dearer) == rule
  expect broken_by_saving(:manager, "signed", Offer { ..ended([5]), terms: offer_of([5]).terms })
    == rule
}

test "at least one crate is signed" {
  expect broken_by_saving(:manager, "open", signed([5, 6, 7])) == "at least one crate is signed"
}

test "only an open offer is signed, on its own terms" {
  rule = "only an open offer is signed, on its own terms"
  signing = signed([5, 6, 7], agreed: [0, 6, 7])
  expect broken_by_saving(:manager, each("new", "refused"), signing) == rule
  expect broken_by_saving(:manager, "open", signed([5, 6, 9], agreed: [0, 6, 9])) == rule
  dearer = Offer { ..signing, terms: Terms { ..signing.terms, price: 20 } }
  expect broken_by_saving(:manager, "open", dearer) == rule
}

test "an amendment is a manager's, from the latest revision, and keeps a crate" {
  cut = signed([5, 6, 7], agreed: [5, 2, 7])
  expect broken_by_saving(:manager, "signed", cut) is none
  expect broken_by_saving(:buyer, "signed", cut)
    == "only a manager signs, amends or ends an agreement"
  expect broken_by_saving(:manager, "signed", Offer { ..cut, signed_on_revision: each(3, 6) })
    == "a signing or an amendment has seen the latest revision"
  expect broken_by_saving(:manager, "signed", signed([5, 6, 7], agreed: [5]))
    == "at least one crate is signed"
  expect broken_by_saving(:manager, "signed", signed([5, 6, 7], agreed: [4, 6, 7]))
    == "the supply in a past week doesn't change"
}

test "an amendment only drops the offer in its cut weeks" {
  rule = "an amendment only drops the offer in its cut weeks"
  expect broken_by_saving(:manager, "signed", signed([5, 2, 3], agreed: [5, 2, 3])) is none
  offered: List<weekly.Crates> = each([5, 3, 3], [5, 2, 7], [4, 2, 3])
  expect broken_by_saving(:manager, "signed", signed(offered, agreed: [5, 2, 3])) == rule
}

test "a signed offer isn't removed, even before its first week" {
  expect broken_by(:manager, db => {
    db.offers.remove(("leeks", "later"))
    db.crops.put("leeks", leeks([50, 50, 50], 8))
  }) == "a signed offer stays, at its price"
}

test "the need in a past week doesn't change" {
  rule = "the need in a past week doesn't change"
  expect broken_by(:manager, db => db.crops.put("leeks", leeks([50, 9], 8))) is none
  expect broken_by(:manager, db => db.crops.put("leeks", leeks([each(0, 51), 50, 50], 8))) == rule
  expect broken_by(:manager, db => db.crops.put("kale", leeks([0, 50], 1))) is none

  // A sample is only let off if the book has no crops.
  backdated = Crop { ..leeks([50, 50], 1), is_sample: each(false, true) }
  expect broken_by(:manager, db => db.crops.put("kale", backdated)) == rule
}

test "the supply in a past week doesn't change" {
  rule = "the supply in a past week doesn't change"
  expect broken_by_saving(:manager, "open", signed([5, 6, 7], agreed: [5, 6, 7])) == rule
  expect broken_by_saving(:manager, "signed", ended([])) == rule
}

test "a real crop never becomes a sample" {
  disguised = Crop { ..leeks([50, 50, 50], 8), is_sample: true }
  expect broken_by(:manager, db => db.crops.put("leeks", disguised))
    == "a real crop never becomes a sample"
}

// Returns the first rule that a manager's edit breaks, if the leeks and the grower `id` began as
// part of the sample or not.
fn broken_beside_sample(
  is_sample_crop: Bool,
  id: Str,
  is_sample_grower: Bool,
  make_edit: fn(edit State),
) -> Text? {
  var before = sample_state(), tx = saved_state.fake_tx("ann", now, Role.manager.rank())
  before.crops.put("leeks", Crop { ..leeks([50, 50, 50], 7), is_sample: is_sample_crop })
  before.growers.put(id, grower_row("A", is_sample_grower))
  var after = copy before
  make_edit(edit after)
  saved_state.run_rules(before, after, edit tx)
  tx.broken_rule.map(error => "{error.text()}")
}

fn grower_row(name: book.Name, is_sample: Bool) -> Private<Grower> {
  Private("bo", Grower { profile: Profile { name }, is_sample })
}

test "no new offer joins the sample to real work" {
  (is_sample_crop, is_sample_grower, id) =
    (each(false, true), each(false, true), each("new", "open"))
  is_refused = id == "new" and is_sample_crop != is_sample_grower
  expected: Text? = if is_refused { "no new offer joins the sample to real work" } else { none }
  expect broken_beside_sample(is_sample_crop, id, is_sample_grower, db => {
    put_counted(edit db, id, offer_of([1]))
    db.history.put(("leeks", "2"), entry_by("ann", byline: Byline {
      ..ann_as_buyer,
      is_manager: true,
    }))
  }) == expected
}

test "a sample grower never has real details" {
  rule = "a sample grower never has real details"
  renamed = grower_row("B", each(false, true))
  expect broken_beside_sample(true, "new", true, db => db.growers.put("new", renamed)) == rule
  expect broken_beside_sample(
    true,
    "new",
    false,
    db => db.growers.put("new", grower_row("A", true)),
  ) == rule
  expect broken_beside_sample(
    true,
    "new",
    true,
    db => db.growers.put("new", grower_row("A", false)),
  ) is none
}

test "a real grower's agreement doesn't go with a sample crop" {
  // "later" is a real grower, and hasn't supplied a week yet.
  expect broken_beside_sample(true, "signed", true, db => {
    db.crops.remove("leeks")
    _ = db.offers.remove_range(:under("leeks"))
  }) == "a real grower's agreement isn't removed"
}

test "an entry has the crates that were signed or lost" {
  rule = "an entry has the crates that were signed or lost"
  signing = signed([5, 6, 7], agreed: [0, 6, 7])
  unpriced = Prices { was: none, now: none }
  crates = each(13, 18, 7)  // Of the 5, 6 and 7, the first are in a week that's over.
  expected: Text? = if crates == 13 { none } else { rule }
  expect broken_by(
    :manager,
    recorded_on: ["leeks"],
    event: :signed_out_of(crates, 13, 0),
    prices: unpriced,
    db => { put_counted(edit db, "open", signing) },
  ) == expected

  expect broken_by(
    :manager,
    recorded_on: ["leeks"],
    event: :ended(crates, ""),
    about: "signed",
    db => { put_counted(edit db, "signed", ended([5])) },
  ) == expected

  // Nothing was signed or ended here.
  invented = each(Event.signed_out_of(13, 13, 0), :ended(13, ""))
  about = each("open", "signed", "new")
  expect broken_by(:manager, recorded_on: ["leeks"], event: invented, about: about, _ => {}) == rule
}

test "a signing's entry has its crates out of those offered" {
  event = each(
    Event.signed_out_of(4, 13, 0),
    :signed_out_of(13, 13, 0),
    :signed_out_of(4, 4, 0),
    :signed(4, 0),
  )
  expected: Text? = if event == :signed_out_of(4, 13, 0) {
    none
  } else {
    "an entry has the crates that were signed or lost"
  }

  expect broken_by(
    :manager,
    recorded_on: ["leeks"],
    event: event,
    prices: Prices { was: none, now: none },
    db => put_counted(edit db, "open", signed([5, 6, 7], agreed: [0, 4])),
  ) == expected
}

test "an entry has the figures that were amended" {
  (was, now_agreed) = (Weekly.starting(10, [6, 7]), Weekly.starting(10, [2, 7]))
  truth = Amendment { was, now: now_agreed, reason: "Frost", is_offer_dropped: true }
  told = each(
    truth,
    Amendment { ..truth, was: Weekly.starting(9, [5, 6, 7]) },
    Amendment { ..truth, now: Weekly.starting(10, [3, 7]) },
    Amendment { ..truth, is_offer_dropped: false },
  )

  rule: Text = "an entry has the figures that were amended"
  expect broken_by(
    :manager,
    recorded_on: ["leeks"],
    event: :amended(told),
    about: "signed",
    prices: Prices { was: none, now: none },
    db => put_counted(edit db, "signed", signed([5, 2, 7], agreed: [5, 2, 7])),
  ) == if told == truth { none } else { some(rule) }

  nothing = Amendment { ..truth, now: was, is_offer_dropped: false }
  expect broken_by(
    :manager,
    recorded_on: ["leeks"],
    event: :amended(nothing),
    about: "signed",
    _ => {},
  ) == rule
}

fn broken_by_moving(told: HarvestMove, offer: Offer) -> Text? {
  broken_by(
    :buyer,
    recorded_on: ["leeks"],
    event: :harvest_moved(told),
    prices: Prices { was: none, now: offer.terms.price },
    db => put_counted(edit db, "open", offer),
  )
}

test "a move takes every crate as far as its entry says" {
  rule = "a move takes every crate as far as its entry says"
  shift = Shift { direction: :later, weeks: 2 }
  truth = HarvestMove { crates: 13, shift, was: (10, 11), now: (12, 13) }
  moved = offer_of([5, 0, 0, 6, 7])
  expect broken_by_moving(truth, moved) is none

  for offer in [
    offer_of([5, 6, 7]),
    offer_of([5, 0, 0, 7, 6]),
    offer_of([5, 0, 0, 6, 8]),
    offer_of([0, 0, 0, 6, 7]),
    Offer { ..moved, terms: Terms { ..moved.terms, price: 20 } },
    Offer { ..moved, stage: :ready },
    Offer { ..moved, buyer_id: "ann" },
    Offer { ..moved, follow_up: calendar.today(now) },
  ] {
    expect broken_by_moving(truth, offer) == rule
  }

  for told in [
    HarvestMove { ..truth, crates: 18 },
    HarvestMove { ..truth, shift: Shift { ..shift, weeks: 1 } },
    HarvestMove { ..truth, was: (9, 11) },
    HarvestMove { ..truth, now: (12, 14) },
  ] {
    expect broken_by_moving(told, moved) == rule
  }

  // These 6 crates would be lost in week 9, which is over.
  earlier = HarvestMove {
    crates: 13,
    shift: Shift { direction: :earlier, weeks: 1 },
    was: (10, 11),
    now: (10, 10),
  }

  expect broken_by_moving(earlier, offer_of([5, 7])) == rule
}

test "an entry has a crop's old and new name and crate" {
  rule = "an entry has a crop's old and new name and crate"
  plan = Plan { name: "Kale", crate: "1 kg", need: Weekly.starting(9, [50, 50, 20]) }
  truth = Redefinition {
    name: Rewording { was: "Leeks", now: "Kale" },
    crate: Rewording { was: "", now: "1 kg" },
    need: (100, 70),
  }

  event: Event = each(
    :redefined(truth),
    :replanned(100, 70),
    :redefined(Redefinition { ..truth, name: none }),
    :redefined(Redefinition { ..truth, name: Rewording { was: "Leeks", now: "Chard" } }),
    :redefined(Redefinition { ..truth, crate: none }),
    :redefined(Redefinition { ..truth, crate: Rewording { was: "2 kg", now: "1 kg" } }),
    :redefined(Redefinition { ..truth, need: none }),
    :redefined(Redefinition { ..truth, need: (150, 120) }),
  )

  expected: Text? = if event == :redefined(truth) { none } else { rule }
  expect broken_by(:manager, recorded_on: ["leeks"], event: event, db => {
    db.crops.put("leeks", Crop { plan, revision: 8 })
  }) == expected

  expect broken_by(
    :manager,
    recorded_on: [each("leeks", "kale")],
    event: :redefined(truth),
    _ => {},
  ) == rule
}

test "an entry has the offer's price of its moment" {
  rule = "an entry has the offer's price of its moment"
  priced = Offer { ..offer_of([]), terms: Terms { crates: Weekly {}, price: 20 } }
  (event, about) = each((Event.offered(0), "new"), (Event.offer_changed(13, 0), "open"))
  true_prices = Prices { was: none, now: 20 }
  prices = each(
    some(true_prices),
    none,
    some(Prices { was: none, now: none }),
    some(Prices { was: none, now: 21 }),
    some(Prices { was: 20, now: 20 }),
  )

  expected: Text? = if prices == true_prices { none } else { rule }
  expect broken_by(
    :buyer,
    recorded_on: ["leeks"],
    event: event,
    about: about,
    prices: prices,
    db => { put_counted(edit db, about, priced) },
  ) == expected

  expect broken_by(:manager, recorded_on: ["leeks"], event: :signed_out_of(13, 13, 0), db => {
    put_counted(edit db, "open", signed([5, 6, 7], agreed: [0, 6, 7]))
  }) == rule
}

test "every change is in its crop's history" {
  rule = "every change is in its crop's history"
  ready = Offer { ..offer_of([5, 6, 7]), stage: :ready }
  expect broken_by(:buyer, recorded_on: ["kale"], db => db.offers.put(("leeks", "open"), ready))
    == rule
  expect broken_by(:manager, recorded_on: [], db => db.crops.put("leeks", leeks([50], 8))) == rule
}

test "an older entry keeps its names" {
  var before = sample_state()
  entry = Entry { event: :removed, at: now, grower_id: "new", revision: 1 }
  before.history.insert(("leeks", "0"), Private("ann", entry))
  var after = copy before, tx = saved_state.fake_tx("ann", now)
  (change, is_kept) = (each(0..3), each(false, true))
  match change {
    0 => after.names.put("ann", "Anne")
    1 => after.growers.put("new", Private("bo", Grower { profile: Profile { name: "B" } }))
    else => after.growers.remove("new")
  }

  if is_kept {
    after.lost_names.insert(if change == 0 { "ann" } else { "new" }, Private("ann", "A"))
  }

  saved_state.run_rules(before, after, edit tx)
  expected: Text? = if is_kept { none } else { "an older entry keeps its names" }
  expect tx.broken_rule.map(error => "{error.text()}") == expected
}
