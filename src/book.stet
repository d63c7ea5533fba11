// The rows of the department's book. A form shows the message that follows each `where`.
import time
import ../share/moves { Shift }
import ../share/prices { Price }
import ../share/stages { Stage }
import ../share/weekly { Weekly }
import ../share/weeks { Week }

pub type Name = Text
  where not it.is_blank() and it.char_count() <= 100, "Enter a name of up to 100 characters."

pub type Line = Text where it.char_count() <= 100, "Keep this to 100 characters."
pub type Remarks = Text where it.char_count() <= 2_000, "Keep this to 2,000 characters."

pub type Note = Text
  where not it.is_blank() and it.char_count() <= 2_000, "Write a few words, up to 2,000 characters."

pub type Kilometers = Int where 0 <= it <= 2_000, "Enter a distance from 0 to 2,000 km."

// Who a grower is, and how to reach them.
pub data Profile {
  name: Name,
  town: Line = "",
  distance: Kilometers? = none,
  contact: Line = "",
  phone: Line = "",
  email: Line = "",
  remarks: Remarks = "",
}

pub data Grower { profile: Profile, is_sample: Bool = false }

// What the manager wants of a crop in one season, which runs from the first week that needs crates
// to the last. `crate` says what one crate holds.
pub data Plan { name: Name, crate: Line, need: Weekly }

// `revision` goes up with each change to the crop's supply or its plan. That's how a signing can
// tell that its screen is out of date.
pub data Crop { plan: Plan, revision: Int = 0, is_sample: Bool = false }

// What a grower could supply, and the price of a crate.
pub data Terms { crates: Weekly, price: Price? = none }

// One grower's offer of one crop, and how far the approach has got.
pub data Offer {
  terms: Terms,
  buyer_id: Text,
  stage: Stage = :to_approach,
  follow_up: time.Date? = none,

  // The crates that count as supply. In the remaining weeks, they're never more than the terms'.
  agreed: Weekly = Weekly {},

  // While it's signed, this is the crop's revision that the manager was looking at when they
  // signed or last amended it. Its name leaves amending out, but saved books use it.
  signed_on_revision: Int? = none,

  // This is new after each change to the terms or the stage, even one that undoes another.
  version: Text = "",
} where (stage == :signed) == (signed_on_revision is not none)

pub fn Offer.is_removable(self) -> Bool { @stage is :to_approach and @agreed.is_empty() }

pub type Channel = call | visit | email

pub data Talk { channel: Channel, day: time.Date, note: Note }

// `was` and `now` are the agreed crates in the weeks that then remained.
pub data Amendment { was: Weekly, now: Weekly, reason: Text, is_offer_dropped: Bool }

// `was` and `now` are the first and last weeks of the crates that moved.
pub data HarvestMove { crates: Int, shift: Shift, was: (Week, Week), now: (Week, Week) }

pub data Rewording { was: Text, now: Text }

// Each part is none if it stayed as it was. `need` has the crates wanted before and after.
pub data Redefinition { name: Rewording?, crate: Rewording?, need: (Int, Int)? }

// Something that happened to a crop. Its numbers are the crates in the weeks that then remained.
pub type Event =
  | planned(crates: Int)
  | replanned(was: Int, now: Int)
  | offered(crates: Int)
  | offer_changed(was: Int, now: Int)
  | removed
  | talked(Talk)
  | moved(Stage)  // To another open stage. Saved books use this name, and a harvest has its own.
  | taken_over
  | refused(reason: Text)
  | reopened
  | signed(crates: Int, filled: Int)  // Only earlier releases saved this.
  | ended(crates: Int, reason: Text)
  | grower_renamed(was: Text)
  | author_renamed(was: Text)
  | repriced  // An offer's price changed, and its crates didn't.
  | signed_out_of(crates: Int, offered: Int, filled: Int)
  | amended(Amendment)
  | harvest_moved(HarvestMove)
  | redefined(Redefinition)  // The crop got a new name, or a crate now holds something else.

// Who wrote an entry and whom it's about, as they were at the time. `grower` is blank if it's about
// the crop as a whole.
pub data Byline { author: Text, is_manager: Bool, grower: Text }

// An offer's price just before an event, and just after it. A new offer had none before.
pub data Prices { was: Price?, now: Price? }

pub data Entry {
  event: Event,
  at: Moment,
  grower_id: Text?,

  // The one that the event gave the crop, or none if it left the supply alone.
  revision: Int?,

  // The first release saved its entries without one.
  byline: Byline? = none,

  // For an event that changed an offer's supply. Earlier releases saved theirs without.
  prices: Prices? = none,
}
