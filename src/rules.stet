// The rules that State.rules holds every change to. Each compares the book before a change with the
// book after it. They're in the folder rules/, by subject, and this file has their way into a
// private row.
import server/private_rows { Private }
import server/store
import ../share/weekly { Weekly }
import ../share/weeks { Week }
import ./book { Entry, Event, Grower, HarvestMove, Offer, Rewording }
import ./names
import ./state { State, UserName }

part rules/plans, rules/revisions, rules/agreements, rules/sample, rules/history, rules/reports

pub fn grower_in(stored: Private<Grower>?) -> Grower? {
  row = try stored
  copy try inside(row)
}

pub spec fn entry_in(stored: Private<Entry>) -> Entry? { inside(stored) }

fn inside<T>(stored: Private<T>) -> read T? {
  from stored

  stored.read(private_rows.read_as(stored.owner))
}
