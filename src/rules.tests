// Compares the server with the plain model in model.tests, as two managers and a buyer use it.
import calls { Edit, Seen }
import server/scenarios { TestClient, move_clock }
import ../share/cells { Cell }
import ../share/moves { Shift }
import ../share/prices
import ../share/ranking
import ../share/weekly { Crates }
import ./account { joined, signed_in }
import ./agreements
import ./approaches
import ./book { Profile }
import ./crops
import ./growers
import ./helpers { add_crop, rename, rename_grower, seen_offer, shift_by, typed, week, whole_offer }
import ./main { play }
import ./model { Act, Few, horizon, Model, ModelCrop, ModelEntry, Outcome, Step, Which, Who }
import ./offers { OfferSeen, TermsForm }
import ./people { invited }
import ./plans { PlanForm }

// The real server beside its model. `screens` has the revision that each person last saw of each
// crop.
data Trial {
  model: Model,
  people: List<TestClient>,
  crops: List<Text>,
  growers: List<Text>,
  screens: [[Int; 2]; 3] = [[0; 2]; 3],
}

// Three of the four possible offers have been made, and everyone has both crops' screens open.
fn Trial.start() -> Trial {
  people: List<TestClient> = [signed_in("admin"), invited("bo", :manager).0, joined("ann")]
  var trial = Trial {
    model: Model {
      crops: [ModelCrop { need: model.row_of([5; 4]) }, ModelCrop { need: model.row_of([5; 4]) }],
    },
    crops: ["Leeks", "Kale"].map(name => add_crop(people[0], name, 9, [5; 4])),
    growers: ["A0", "A1"].map(name => people[2].send(Server.growers.add(Profile { name }))),
    people,
  }

  for crop in 0..2 { trial.model.record(0, crop, "", :planned(20)) }
  for (crop, grower) in [(0, 0), (0, 1), (1, 0)] {
    trial.make(Step { who: 2, crop, grower, act: :add([3; 4]) })
  }

  for who in 0..3 {
    for crop in 0..2 { trial.make(Step { who, crop, grower: 0, act: :open_screen }) }
  }

  trial
}

// Takes the step on both sides, and expects the same answer.
fn Trial.make(edit self, step: Step) {
  if step.act.is_a_look() {
    @screens[step.who][step.crop] =
      @people[step.who].send(Server.crops.get(@crops[step.crop])).revision
  }

  if step.act is :next_week and @model.week < 4 {
    move_clock(168h)
    @people = ["admin", "bo", "ann"].map(name => signed_in(name))
  }

  expected = @model.apply(step)
  @send(step) catch e {
    expect e.kind.name == expected.name
    return
  }

  expect expected is :accepted
}

fn Trial.send(self, step: Step) {
  (person, crop, grower) = (@people[step.who], @crops[step.crop], @growers[step.grower])
  screen = Seen.of(@screens[step.who][step.crop])
  match step.act {
    :open_screen | :next_week => {}
    :set_need(crates) => {
      saved = @people[0].send(Server.plans.form(crop))
      change = Edit.of(saved, PlanForm { ..saved, need: typed(9, as_crates(crates)) })
      _ = person.send(Server.plans.update(crop, change))
    }
    :set_plan(name, crate, crates) => {
      saved = @people[0].send(Server.plans.form(crop))
      plan = PlanForm {
        name: model.crop_name(step.crop, name),
        crate: model.crate_of(crate),
        need: crates.map(it => typed(9, as_crates(it))) else saved.need,
      }

      _ = person.send(Server.plans.update(crop, Edit.of(saved, plan)))
    }
    :add(crates) => person.send(Server.offers.add(crop, grower, TermsForm {
      crates: typed(9, as_crates(crates)),
      price: prices.typed(step.price()),
    }))
    :change(_) | :reprice => {
      saved = person.send(Server.offers.form(crop, grower))
      crates = if step.act is :change(counts) {
        typed(9, as_crates(counts))
      } else {
        copy saved.crates
      }

      change = Edit.of(saved, TermsForm { crates, price: prices.typed(step.price()) })
      _ = person.send(Server.offers.update(crop, grower, change))
    }
    :move_harvest(shift) => person.send(Server.offers.move_harvest(@seen(step), shift))
    :remove => person.send(Server.offers.remove(@seen(step)))
    :set_stage(stage) => person.send(Server.approaches.set_stage(@seen(step), stage))
    :talk => person.send(Server.approaches.record_talk(crop, grower, model.a_call(), none))
    :take_over => person.send(Server.approaches.take_over(crop, grower))
    :refuse => person.send(Server.approaches.refuse(@seen(step), "No."))
    :reopen => person.send(Server.approaches.reopen(@seen(step)))
    :sign | :look_and_sign =>
      person.send(Server.agreements.sign(crop, grower, screen, @whole_offer(step)))
    :look_and_sign_part(crates) =>
      person.send(Server.agreements.sign(crop, grower, screen, typed(9, as_crates(crates))))
    :amend(crates, can_still_supply) | :look_and_amend(crates, can_still_supply) => {
      figures = typed(9, as_crates(crates))
      _ = person.send(
        Server.agreements.amend(crop, grower, screen, figures, "Frost.", can_still_supply)
      )
    }
    :end => person.send(Server.agreements.end(@seen(step), "Frost."))
    :rename_grower(choice) => rename_grower(person, grower, model.grower_name(step.grower, choice))
    :rename_self(choice) => rename(person, model.person_name(choice))
  }
}

fn as_crates(crates: [Few]) -> List<Crates> { crates.map(count => Crates(count)) }

// If there's no such offer, the step is sent all the same.
fn Trial.seen(self, step: Step) -> Seen<OfferSeen> {
  (crop_id, grower_id) = (@crops[step.crop], @growers[step.grower])
  seen_offer(@people[step.who], crop_id, grower_id) catch _ {
    Seen.of(OfferSeen { crop_id, grower_id, version: "" })
  }
}

fn Trial.whole_offer(self, step: Step) -> List<Cell> {
  whole_offer(@people[step.who], @crops[step.crop], @growers[step.grower]) catch _ { [] }
}

// Expects what the buyer is shown of a crop's supply to be what the model has.
fn Trial.compare_supply(self, crop: Which) {
  (supply, expected) = (@people[2].send(Server.crops.get(@crops[crop])), @model.crops[crop])
  outlook = supply.outlook()
  for i in 0..horizon {
    balance = outlook.balances.first_where(it => it.week == week(9 + i))
    (need, signed) = (expected.need[i], @model.signed(crop, i))
    expect (balance?.need else 0) == need and (balance?.signed else 0) == signed
    expect outlook.shortage_in(week(9 + i))
      == if i < @model.week { 0 } else { max(0, need - signed) }
  }

  for i, id in @growers {
    expect supply.source(id).map(it => (it.stage, it.buyer, it.price, it.offered.total()))
      == expected.offers[i].map(
        it => (it.stage, @model.people[it.buyer], it.price, @model.left(it.offered))
      )
  }

  for i, id in @growers {
    (some(source), some(offer)) = (supply.source(id), expected.offers[i]) else continue
    for j in 0..horizon {
      expect source.agreed.at(week(9 + j)) == offer.agreed[j]
      expect j < @model.week or source.offered.at(week(9 + j)) == offer.offered[j]
    }
  }

  expect (supply.cost().cents, supply.cost().unpriced) == @model.cost(crop)
  ranked = ranking.rank(outlook, supply.prospects())
  expect ranked.map(it => (supply.source(it.prospect.id)?.grower else "", it.credit))
    == @model.ranking(crop)
  for who in 0..3 {
    expect (@screens[who][crop] != supply.revision) == expected.is_stale[who]
  }
}

// Takes the steps, and compares both crops after each. An entry that was ever wrong still is at the
// end.
fn Trial.run(edit self, steps: [Step]) {
  for step in steps {
    @make(step)
    for crop in 0..2 { @compare_supply(crop) }
  }

  for crop in 0..2 {
    story = @people[2].send(Server.crops.story(@crops[crop])).reversed().map(it => ModelEntry {
      author: it.author,
      is_manager: it.is_by_manager else panic("a new entry has a byline"),
      grower: it.grower,
      event: it.event,
      prices: it.prices,
    })

    expect story == @model.crops[crop].history
  }
}

test "the server agrees with the model after any steps" (steps: [Step; 30]) with scenarios {
  set_time_limit(5m)
  play(() => {
    var trial = Trial.start()
    trial.run(steps)
  })
}

// With one crop and fewer kinds of step, an offer is often signed, amended, ended and signed
// again.
test "the server agrees with the model through a season of signings" (
  choices: [(Which, Which, u8, [Few; 4], Which?); 30],
) with scenarios {
  set_time_limit(5m)
  steps = choices.map(((who, grower, choice, crates, price_choice)) => {
    // Halved, the crates are more often within the offer.
    part = [Few(crates[0] / 2), Few(crates[1] / 2), Few(crates[2] / 2), Few(crates[3] / 2)]
    acts: List<Act> = [
      :look_and_sign,
      :end,
      :next_week,
      :sign,
      :open_screen,
      :change(crates),
      :set_stage(:to_approach),
      :remove,
      :add(crates),
      :refuse,
      :reopen,
      :look_and_sign,
      :end,
      :reprice,
      :look_and_sign_part(part),
      :look_and_amend(part, true),
      :look_and_amend(part, false),
      :amend(part, true),
      :look_and_amend(crates, none),
      :move_harvest(shift_by(1)),
      :move_harvest(shift_by(-1)),
    ]

    Step { who, crop: 0, grower, act: acts[Int(choice) % acts.size], price_choice }
  })

  play(() => {
    var trial = Trial.start()
    trial.run(steps)
  })
}

// The first steps take an offer to within a few weeks of the last that can be planned.
test "the server agrees with the model as a harvest is moved about" (
  is_distant: Bool,
  choices: [(u8, Shift, [Few; 4]); 20],
) with scenarios {
  set_time_limit(5m)
  var acts = List.filled(if is_distant { 8 } else { 0 }, Act.move_harvest(shift_by(12)))
  for (choice, shift, crates) in choices {
    kinds: List<Act> = [
      :move_harvest(shift), :move_harvest(shift), :move_harvest(shift_by(1)),
      :move_harvest(shift_by(-1)), :next_week, :change(crates), :look_and_sign_part([0, 0, 0, 1]),
      :end,
    ]

    acts.push(kinds[Int(choice) % kinds.size])
  }

  play(() => {
    var trial = Trial.start()
    trial.run(acts.map(act => Step { who: 0, crop: 0, grower: 0, act }))
  })
}

// Random steps seldom line up like this. Each signing is ended, to make way for the next.
test "the server agrees with the model, whatever comes between a look and a signing"
    with scenarios {
  set_time_limit(5m)
  acts: List<Act> = [
    :change([1, 2, 0, 6]),
    :change([3; 4]),
    :reprice,
    :set_need([6, 0, 2, 4]),
    :set_plan(0, 1, none),
    :set_plan(1, 1, [4, 0, 2, 6]),
    :move_harvest(shift_by(1)),
    :move_harvest(shift_by(-1)),
    :set_stage(:ready),
    :take_over,
    :set_stage(:to_approach),
    :remove,
    :add([0, 4, 4, 0]),
    :talk,
    :refuse,
    :reopen,
    :rename_grower(1),
    :rename_self(0),
    :look_and_sign,
    :look_and_amend([2, 1, 2, 0], false),
    :next_week,
    :end,
  ]
  (who, crop, grower) = (Who(each(1, 2)), Which(each(0, 1)), Which(each(0, 1)))
  play(() => {
    var trial = Trial.start()
    by_manager = Step { who: 0, crop: 0, grower: 0, act: :open_screen }
    trial.run(acts.flat_map(act => [
      by_manager,
      Step { who, crop, grower, act, price_choice: if act is :reprice { 1 } else { none } },
      Step { ..by_manager, act: :sign },
      Step { ..by_manager, act: :end },
    ]))
  })
}

// The amendments go down and up by turns, so that each has something to change.
test "the server agrees with the model, whatever comes between a look and an amendment"
    with scenarios {
  set_time_limit(5m)
  acts: List<Act> = [
    :talk, :change([3, 6, 3, 4]), :reprice, :change([0, 6, 3, 4]), :set_need([6, 0, 2, 4]),
    :take_over, :rename_grower(1), :look_and_amend([2, 1, 0, 3], false), :rename_self(0),
    :look_and_sign_part([1, 1, 0, 0]), :next_week, :refuse, :end, :look_and_sign,
    :move_harvest(shift_by(1)),
  ]
  (who, crop, grower) = (Who(each(1, 2)), Which(each(0, 1)), Which(each(0, 1)))
  play(() => {
    var trial = Trial.start()
    by_manager = Step { who: 0, crop: 0, grower: 0, act: :open_screen }
    trial.make(Step { ..by_manager, act: :look_and_sign })
    trial.run(acts.flat_map(act => [
      by_manager,
      Step { who, crop, grower, act, price_choice: if act is :reprice { 1 } else { none } },
      Step { ..by_manager, act: :amend([1, 0, 0, 1], true) },
      Step { ..by_manager, act: :look_and_amend([2, 1, 0, 2], none) },
    ]))
  })
}
