// The rows of the department's book. A form shows the message that follows each `where`.

pub type Name = Text
  where not it.is_blank() and it.char_count() <= 100, "Enter a name of up to 100 characters."

pub type Line = Text where it.char_count() <= 100, "Keep this to 100 characters."
pub type Remarks = Text where it.char_count() <= 2_000, "Keep this to 2,000 characters."
pub type Kilometers = Int where 0 <= it <= 2_000, "Enter a distance from 0 to 2,000 km."

// Who a grower is, and how to reach them.
pub data Profile {
  name: Name,
  town: Line = "",
  distance: Kilometers? = none,
  contact: Line = "",
  phone: Line = "",
  email: Line = "",
  remarks: Remarks = "",
}

pub data Grower { profile: Profile, added_by: Text }
