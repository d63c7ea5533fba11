// A plain model of two crops' seasons, written from NOTES.md. It shares only types with the server.
// rules.tests compares the two.
import ../share/moves { Shift }
import ../share/prices { Price }
import ../share/stages { Stage }
import ../share/weekly { Crates, Weekly }
import ../share/weeks { Week }
import ./book { Amendment, Event, HarvestMove, Prices, Redefinition, Rewording, Talk }
import ./helpers { march }

pub type Few = Int where 0 <= it <= 6
pub type Which = Int where 0 <= it <= 1

// The first two people are managers, and the third is a buyer.
pub type Who = Int where 0 <= it <= 2

// The weeks pass from week 9 to week 13, and a harvest can be moved 104 beyond that.
pub const horizon = 109

// The crates in each week, from week 9.
pub type Row = [Int; horizon]

pub fn row_of(crates: [Few; 4]) -> Row {
  var row: Row = [0; horizon]
  for week in 0..4 { row[week] = crates[week] }
  row
}

// An act's crates are for weeks 9 to 12.
pub type Act =
  | open_screen
  | next_week
  | set_need([Few; 4])
  | set_plan(name: Which, crate: Which, need: [Few; 4]?)
  | add([Few; 4])
  | change([Few; 4])
  | reprice
  | move_harvest(Shift)
  | remove
  | set_stage(Stage)
  | talk
  | take_over
  | refuse
  | reopen
  | sign
  | look_and_sign
  | look_and_sign_part([Few; 4])
  | amend([Few; 4], can_still_supply: Bool?)
  | look_and_amend([Few; 4], can_still_supply: Bool?)
  | end
  | rename_grower(Which)
  | rename_self(Which)

pub fn Act.is_a_look(self) -> Bool {
  self is :open_screen | :look_and_sign | :look_and_sign_part(_) | :look_and_amend(..)
}

fn Act.is_for_managers(self) -> Bool {
  self is :set_need(_)
    | :set_plan(..)
    | :sign
    | :look_and_sign
    | :look_and_sign_part(_)
    | :amend(..)
    | :look_and_amend(..)
    | :end
}

// An act that adds, changes or reprices an offer gives it the step's price.
pub data Step { who: Who, crop: Which, grower: Which, act: Act, price_choice: Which? = none }

pub fn Step.price(self) -> Price? {
  if (try @price_choice) == 0 { 0 } else { 17.50 }
}

pub type Outcome = accepted | forbidden | not_found | invalid

pub data ModelOffer {
  offered: Row,
  buyer: Who,
  price: Price?,
  agreed: Row = [0; horizon],
  stage: Stage = :to_approach,
}

pub data ModelEntry { author: Text, is_manager: Bool, grower: Text, event: Event, prices: Prices? }

// `is_stale` says whether the supply has changed under each person's screen.
pub data ModelCrop {
  need: Row,
  name: Which = 0,
  crate: Which = 0,
  offers: [ModelOffer?; 2] = [none, none],
  is_stale: [Bool; 3] = [false; 3],
  history: List<ModelEntry> = [],
}

// `week` counts from week 9, and `names_had` has every name that each person has ever had.
pub data Model {
  crops: List<ModelCrop>,
  week: Int = 0,
  growers: List<Text> = ["A0", "A1"],
  people: List<Text> = ["Manager", "bo", "ann"],
  names_had: List<(Who, Text)> = [],
}

pub fn grower_name(grower: Which, choice: Which) -> Text { "{["A", "B"][choice]}{grower}" }

pub fn crop_name(crop: Which, choice: Which) -> Text {
  ["", "New "][choice] + ["Leeks", "Kale"][crop]
}

pub fn crate_of(choice: Which) -> Text { Text(["", "1 kg"][choice]) }
pub fn person_name(choice: Which) -> Text { Text(["Kim", "Lou"][choice]) }
pub fn a_call() -> Talk { Talk { channel: :call, day: march(1), note: "Keen." } }

pub fn Model.apply(edit self, step: Step) -> Outcome {
  Step { who, crop, grower, act, .. } = step
  if act.is_a_look() { @crops[crop].is_stale[who] = false }
  if who == 2 and act.is_for_managers() { return :forbidden }
  match act {
    :open_screen => {}
    :next_week => @week = min(4, @week + 1)
    :set_need(crates) => {
      (was, need) = (copy @crops[crop].need, @retyped(@crops[crop].need, crates))
      if need.sum() == 0 { return :invalid }
      @crops[crop].need = need
      if need != was {
        @record_change(who, crop, "", :replanned(@left(was), @left(need)))
      }
    }
    :set_plan(name, crate, crates) => {
      was = copy @crops[crop]
      need = if crates is some(typed) { @retyped(was.need, typed) } else { was.need }
      if need.sum() == 0 { return :invalid }
      @crops[crop] = ModelCrop { ..was, name, crate, need }
      var told = Redefinition { name: none, crate: none, need: none }
      if name != was.name {
        told.name = Rewording { was: crop_name(crop, was.name), now: crop_name(crop, name) }
      }

      if crate != was.crate {
        told.crate = Rewording { was: crate_of(was.crate), now: crate_of(crate) }
      }

      if need != was.need { told.need = (@left(was.need), @left(need)) }
      if name != was.name or crate != was.crate {
        @record_change(who, crop, "", :redefined(told))
      } else if need != was.need {
        @record_change(who, crop, "", :replanned(@left(was.need), @left(need)))
      }
    }
    :add(crates) => {
      if @crops[crop].offers[grower] is not none { return :invalid }
      offered = @retyped([0; horizon], crates)
      @crops[crop].offers[grower] = ModelOffer { offered, buyer: who, price: step.price() }
      prices = Prices { was: none, now: step.price() }
      @record_change(who, crop, copy @growers[grower], :offered(offered.sum()), prices: prices)
    }
    :rename_grower(choice) => {
      (was, name) = (copy @growers[grower], grower_name(grower, choice))
      @growers[grower] = name
      for i in 0..2 {
        if name != was and @crops[i].offers[grower] is not none {
          @record_change(who, i, name, :grower_renamed(was))
        }
      }
    }
    :rename_self(choice) => return @rename(who, person_name(choice))
    else => return @apply_to_offer(step, copy (@crops[crop].offers[grower] else return :not_found))
  }

  :accepted
}

fn Model.apply_to_offer(edit self, step: Step, was: ModelOffer) -> Outcome {
  Step { who, crop, grower, act, .. } = step
  is_open = was.stage is not (:signed | :refused)
  var offer = copy was
  event: Event = match act {
    :change(crates) if was.stage is not :refused => {
      offer.offered = @retyped(was.offered, crates)
      offer.price = step.price()
      if offer.offered == was.offered {
        :repriced
      } else {
        :offer_changed(@left(was.offered), @left(offer.offered))
      }
    }
    :reprice if was.stage is not :refused => {
      offer.price = step.price()
      :repriced
    }
    :move_harvest(shift) if was.stage is not :refused => {
      // Each crate is picked up, and put down again by itself.
      var taken = List<Week>(), landed = List<Week>()
      for week in @week..horizon { offer.offered[week] = 0 }
      for week in @week..horizon {
        for _ in 0..was.offered[week] {
          to = if shift.direction is :earlier { week - shift.weeks } else { week + shift.weeks }
          if to < @week or to > @week + 104 { return :invalid }
          offer.offered[to] += 1
          taken.push(helpers.week(9 + week))
          landed.push(helpers.week(9 + to))
        }
      }

      if taken.is_empty() { return :invalid }
      :harvest_moved(HarvestMove {
        crates: landed.size,
        shift,
        was: (taken[0], taken[taken.size - 1]),
        now: (landed[0], landed[landed.size - 1]),
      })
    }
    :remove if was.stage is :to_approach and was.agreed.sum() == 0 => :removed
    :set_stage(stage) if is_open and stage is not (:signed | :refused) => {
      offer.stage = stage
      :moved(stage)
    }
    :talk => {
      if was.stage is :to_approach { offer.stage = :contacted }
      :talked(a_call())
    }
    :take_over => {
      offer.buyer = who
      :taken_over
    }
    :refuse if is_open => {
      offer.stage = :refused
      :refused("No.")
    }
    :reopen if was.stage is :refused => {
      offer.stage = :contacted
      :reopened
    }
    :sign | :look_and_sign | :look_and_sign_part(_)
        if is_open and not @crops[crop].is_stale[who] => {
      offer.stage = :signed
      for week in @week..horizon {
        offer.agreed[week] = if act is :look_and_sign_part(crates) {
          row_of(crates)[week]
        } else {
          was.offered[week]
        }
      }

      if @left(offer.agreed) == 0 { return :invalid }
      :signed_out_of(@left(offer.agreed), @left(was.offered), @credit(crop, offer.agreed))
    }
    :amend(crates, can_still_supply) | :look_and_amend(crates, can_still_supply)
        if was.stage is :signed and not @crops[crop].is_stale[who] => {
      offer.agreed = @retyped(was.agreed, crates)
      if offer != was and @left(offer.agreed) == 0 { return :invalid }
      for week in @week..horizon {
        if offer.agreed[week] >= was.agreed[week] { continue }
        if not (can_still_supply else return :invalid) { offer.offered[week] = offer.agreed[week] }
      }

      :amended(Amendment {
        was: @as_saved(was.agreed),
        now: @as_saved(offer.agreed),
        reason: "Frost.",
        is_offer_dropped: offer.offered != was.offered,
      })
    }
    :end if was.stage is :signed => {
      offer.stage = :negotiating
      for week in @week..horizon { offer.agreed[week] = 0 }
      :ended(@left(was.agreed), "Frost.")
    }
    else => return :invalid
  }

  for week in @week..horizon {
    if offer.agreed[week] > offer.offered[week] { return :invalid }
  }

  if was.stage is :signed and offer.price != was.price { return :invalid }
  if offer == was and act is not (:remove | :talk) { return :accepted }
  @crops[crop].offers[grower] = if act is :remove { none } else { offer }
  if act is :set_stage(_) | :talk | :take_over {
    @record(who, crop, copy @growers[grower], event)
  } else {
    prices: Prices? = if act is :remove {
      none
    } else {
      Prices { was: was.price, now: offer.price }
    }

    @record_change(who, crop, copy @growers[grower], event, prices: prices)
  }

  :accepted
}

fn Model.rename(edit self, who: Who, name: Text) -> Outcome {
  if @names_had.any(((other, had)) => other != who and had == name) { return :invalid }
  was = copy @people[who]
  if name == was { return :accepted }
  @people[who] = name
  @names_had.extend([(who, was), (who, name)])
  for crop in 0..2 {
    if @crops[crop].history.any(entry => @names_had.has((who, entry.author))) {
      @record(who, crop, "", :author_renamed(was))
    }
  }

  :accepted
}

pub fn Model.record(
  edit self,
  who: Who,
  crop: Which,
  grower: Text,
  event: Event,
  prices: Prices? = none,
) {
  entry = ModelEntry { author: @people[who], is_manager: who < 2, grower, event, prices }
  @crops[crop].history.push(entry)
}

fn Model.record_change(
  edit self,
  who: Who,
  crop: Which,
  grower: Text,
  event: Event,
  prices: Prices? = none,
) {
  @crops[crop].is_stale = [true; 3]
  @record(who, crop, grower, event, prices: prices)
}

fn Model.retyped(self, saved: Row, typed: [Few; 4]) -> Row {
  var crates = row_of(typed)
  for week in 0..@week { crates[week] = saved[week] }
  crates
}

// The crates in the remaining weeks.
pub fn Model.left(self, crates: Row) -> Int { crates[@week..].sum() }

// The remaining weeks, as an entry has them.
fn Model.as_saved(self, crates: Row) -> Weekly {
  var saved = Map<Week, Crates>()
  for i in @week..horizon {
    if crates[i] > 0 { saved[helpers.week(9 + i)] = crates[i] }
  }

  Weekly { crates: saved }
}

pub fn Model.signed(self, crop: Which, week: Int) -> Int {
  @crops[crop].offers.sum(offer => if offer is some(made) { made.agreed[week] } else { 0 })
}

// The cents that the remaining weeks' signed crates cost, and how many have no price.
pub fn Model.cost(self, crop: Which) -> (Int, Int) {
  var cents = 0, unpriced = 0
  for offer in @crops[crop].offers.filter_map(it => it) {
    for _ in 0..@left(offer.agreed) {
      if offer.price is some(price) { cents += price.units } else { unpriced += 1 }
    }
  }

  (cents, unpriced)
}

// Counts the crates one at a time.
fn Model.credit(self, crop: Which, crates: Row) -> Int {
  var credit = 0
  for week in @week..horizon {
    for crate in 1..=crates[week] {
      if @signed(crop, week) + crate <= @crops[crop].need[week] { credit += 1 }
    }
  }

  credit
}

// Each ranked grower's name and credit, best first.
pub fn Model.ranking(self, crop: Which) -> List<(Text, Int)> {
  var rows = List<(Int, Int, Text)>()
  for grower in 0..2 {
    offer = @crops[crop].offers[grower] else continue
    var unsigned = copy offer.offered
    if offer.stage is :signed {
      for week in @week..horizon { unsigned[week] -= offer.agreed[week] }
    }

    credit = @credit(crop, unsigned)
    if offer.stage is :refused or (offer.stage is :signed and credit == 0) { continue }
    rows.push((-credit, @left(unsigned), @growers[grower]))
  }

  rows.sorted().map(row => (row.2, -row.0))
}
