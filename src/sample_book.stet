// Turns the tables in sample_data.stet into seasons and offers around today's date.
import time
import ../share/stages { Stage }
import ../share/weekly { Crates, Weekly }
import ../share/weeks
import ../share/weeks { Week }
import ./book { Note, Plan, Profile, Talk, Terms }
import ./sample_data { Farm, Harvest, Produce }

pub data SampleCrop { id: Text, plan: Plan, offers: List<SampleOffer> }

pub data SampleOffer {
  grower_id: Text,
  terms: Terms,
  stage: Stage,
  follow_up: time.Date?,
  talk: Talk?,
}

pub data SampleTalk { crop_id: Text, grower_id: Text, talk: Talk }

pub fn grower_id(farm: Farm) -> Text { "sample-{farm.name}" }

// A saved sample grower whose details differ from these is taken to have been edited, and to be
// real.
pub fn profile_of(farm: Farm) -> Profile {
  Profile {
    name: farm.title,
    town: farm.town,
    distance: farm.distance,
    contact: farm.contact,
    phone: "06 39 98 {10 + Int(farm) * 7} {85 - Int(farm) * 6}",
    email: "{farm.name}@example.com",
  }
}

pub fn talks_of(crops: [SampleCrop]) -> List<SampleTalk> {
  crops.flat_map(crop => crop.offers.filter_map(offer => {
    SampleTalk { crop_id: crop.id, grower_id: offer.grower_id, talk: try offer.talk }
  }))
}

// Each load has its own `stamp` in its ids, so that a crop's revision is never used twice.
pub fn crops_on(today: time.Date, stamp: Str) -> List<SampleCrop> {
  Produce.all.map(produce => {
    start = season_start(produce, today)
    need = ramped(start, produce.weeks, produce.peak)
    SampleCrop {
      id: "sample-{produce.name}-{stamp}",
      plan: Plan { name: produce.title, crate: produce.crate, need },
      offers: produce.harvests().map(harvest => offer_of(harvest, start, today)),
    }
  })
}

fn offer_of(harvest: Harvest, start: Week, today: time.Date) -> SampleOffer {
  crates = ramped(start + harvest.after, harvest.weeks, harvest.peak)
  is_talking = harvest.stage is :contacted | :negotiating
  day = today.plus_days(-10) else today
  SampleOffer {
    grower_id: grower_id(harvest.farm),
    terms: Terms { crates, price: harvest.price },
    stage: harvest.stage,
    follow_up: if is_talking { today.plus_days(Int(harvest.farm) - 3) } else { none },
    talk: Note.of(harvest.said).map(note => Talk { channel: :call, day, note }),
  }
}

// Picks the first season that still has a month to run.
fn season_start(produce: Produce, today: time.Date) -> Week {
  // January 4 is always in a year's first week.
  january_4 = time.Date { year: today.year - 1, month: 1, day: 4 }
  var start = weeks.containing(january_4) + produce.starts - 1
  while start + produce.weeks < weeks.containing(today) + 4 { start += 52 }
  start
}

// A harvest takes three weeks to reach its peak, and three to end.
fn ramped(start: Week, length: Int, peak: Crates) -> Weekly {
  Weekly.starting(start, List.filled_by(length, i => {
    from_edge = min(3, min(i, length - 1 - i))
    Crates(peak * (from_edge + 2) / 5)
  }))
}
