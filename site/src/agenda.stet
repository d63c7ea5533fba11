// The approaches to growers, across all crops.
import fields
import time
import ../../share/outlook { Outlook }
import ../../share/ranking
import ../../share/stages { Stage }
import ../../share/supply { Source, Supply }
import ../../share/weeks
import ./words

// `credit` is none for a grower who isn't ranked.
pub data Approach {
  key id: Text,
  crop_id: Text,
  grower_id: Text,
  crop: Text,
  grower: Text,
  is_sample_crop: Bool,
  is_sample_grower: Bool,
  stage: Stage,
  buyer: Text,
  follow_up: time.Date?,
  credit: Int?,
  weeks_helped: Text,
}

pub Approach is fields.Fields

pub fn Approach.address(self) -> Href { "/crops/{@crop_id}/offers/{@grower_id}" }

pub fn Approach.marked_crop(self) -> Text { words.marked(@crop, @is_sample_crop) }

// Puts the most credit first. Those of one crop keep the order that they have in its ranking.
pub fn approaches(supplies: [Supply]) -> List<Approach> {
  var all = List<Approach>()
  for supply in supplies {
    now = supply.outlook()
    prospects = supply.prospects()
    for ranked in ranking.rank(now, prospects) {
      source = supply.source(ranked.prospect.id) else panic("each prospect is a source")
      all.push(approach(supply, now, source, ranked.credit))
    }

    for source in supply.sources {
      if not prospects.any(it => it.id == source.grower_id) {
        all.push(approach(supply, now, source, none))
      }
    }
  }

  all.sorted_by(it => -(it.credit else -1))
}

fn approach(supply: Supply, now: Outlook, source: Source, credit: Int?) -> Approach {
  Approach {
    id: "{supply.crop_id} {source.grower_id}",
    crop_id: supply.crop_id,
    grower_id: source.grower_id,
    crop: supply.name,
    grower: source.grower,
    is_sample_crop: supply.is_sample,
    is_sample_grower: source.is_sample,
    stage: source.stage,
    buyer: source.buyer,
    follow_up: source.follow_up,
    credit,
    weeks_helped: weeks.runs_label(now.weeks_helped(source.spare())),
  }
}

// Puts the most overdue first.
pub fn follow_ups_due(all: [Approach], today: time.Date) -> List<Approach> {
  all
    .filter(it => it.follow_up is some(day) and day <= today)
    .sorted_by(it => it.follow_up else today)
}
