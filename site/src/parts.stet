// Small pieces that several screens draw.
import time
import ../../share/outlook { Outlook }
import ../../share/stages { Stage }
import ../../share/weekly { Weekly }
import ../../share/weeks
import ./words

pub view StageBadge(stage: Stage) { <span class="badge {tone(stage)}">{stage.label}</span> }

// Goes beside a signed grower who is ranked for their spare crates, if the reader is a manager.
pub view AmendLink(crop_id: Text, grower_id: Text, grower: Text) {
  " "
  <a
    class="amend"
    href="/crops/{crop_id}/offers/{grower_id}/amend"
    aria-label="Amend the agreement with {grower}"
  >
    "Amend"
  </a>
}

// Goes after the name of a crop or a grower. Where only text fits, use `words.marked`.
pub view SampleMark(is_sample: Bool) {
  if is_sample { " " <span class="badge sample">"Sample"</span> }
}

table tone(stage: Stage) -> Literal {
  :to_approach => ""
  :contacted   => "hue-1"
  :negotiating => "hue-2"
  :ready       => "warning"
  :signed      => "success"
  :refused     => "danger"
}

// A thumbnail of an offer over the remaining weeks. Gold crates fill a shortage, and pale ones
// don't. `top` is the number of crates that's as tall as the thumbnail.
pub view OfferStrip(now: Outlook, offered: Weekly, top: Int) {
  <div class="strip wide-only" aria-hidden="true">
    for balance in now.remaining() {
      (count, credit) = (offered.at(balance.week), balance.credit(offered))
      <div>
        <div class="part filled" style.height="{credit * 100 / max(top, 1)}%"></div>
        <div class="part extra" style.height="{(count - credit) * 100 / max(top, 1)}%"></div>
      </div>
    }
  </div>
}

pub view FollowUp(day: time.Date, today: time.Date) {
  live label = if day.year == today.year { weeks.day_label(day) } else { words.date(day) }

  if day < today {
    <span class="danger">"{@label}, overdue"</span>
  } else if day == today {
    <span class="warning">"Today"</span>
  } else {
    <span>{@label}</span>
  }
}

// The crates in each week that has any.
pub view WeekList(crates: Weekly) {
  <dl class="week-list">
    for week in crates.weeks() {
      <div><dt>{weeks.dated_label(week)}</dt><dd>"{crates.at(week)}"</dd></div>
    }
  </dl>
}
