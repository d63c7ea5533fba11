// When two names are the same, and whose a person's name is. The history goes by name, so one that
// someone has, or has had, is theirs alone.
import calls
import unicode
import ./state { State, UserName }

// Two names are the same if they differ only in case, in spacing, in the form of their letters,
// apostrophes or hyphens, or in characters that can't be seen.
pub fn key_of(name: Str) -> Text {
  var visible = ""
  for letter in unicode.nfkc(name).chars {
    match letter {
      '’' | '‘' | 'ʼ' => visible.add("'")
      '\u{2010}'..='\u{2013}' => visible.add("-")
      '\t'..='\r' | '\u{2800}' => visible.add(" ")  // The last is a braille cell with no dots.
      else => if not is_hidden(letter) { visible.push_char(letter) }
    }
  }

  unicode.name_key(unicode.words(visible).join(" "))
}

// A grower's name or town is often written down from a call, so accents, spaces, dashes and
// apostrophes don't count either.
pub fn grower_key_of(name: Str) -> Text {
  var key = ""
  for letter in unicode.nfd(key_of(name)).chars {
    match letter {
      'œ' => key.add("oe")
      '\u{300}'..='\u{36f}' => {}  // These are the accents, which `nfd` parts from their letters.
      ' ' | '−' | '\'' | '`' | '‛' | '′' | 'ʻ' => {}  // By now, ´ is a space and an accent.
      else => if unicode.category(letter) is not :dash_punctuation { key.push_char(letter) }
    }
  }

  key
}

fn is_hidden(letter: Char) -> Bool {
  unicode.is_default_ignorable(letter) or unicode.category(letter) is :control
}

// A right-to-left mark can have one name drawn as another.
fn is_readable(name: Str) -> Bool {
  marks = ["\u{61c}", "\u{200f}", "\u{202b}", "\u{202e}", "\u{2067}"]
  not key_of(name).is_empty() and not marks.any(mark => name.contains(mark))
}

// Whether a name is kept for this person, or else nobody but they have or had it.
pub fn is_free(db: State, user_id: Str, name: Str) -> Bool {
  key = key_of(name)
  if db.name_holders.get(key) is some(holder) { return holder == user_id }

  // An earlier release's keys told more spellings apart.
  db.name_holders.all().to_list().all(((held, id)) => id == user_id or key_of(held) != key)
    and db.names.all().to_list().all(((id, other)) => id == user_id or key_of(other) != key)
}

// Gives someone a name, unless it's another person's.
pub fn set(edit db: State, user_id: Str, name: UserName, field: Str? = none) {
  if not is_readable(name) {
    fail calls.invalid("That name has hidden characters. Type it afresh.", field: field)
  }

  if not is_free(db, user_id, name) {
    fail calls.invalid("Someone else has that name, or once had it. Add to it.", field: field)
  }

  db.names.put(user_id, name)
}

// Keeps a name for this person for good. Returns false if it's already kept for another.
pub fn hold(edit db: State, user_id: Str, name: Str) -> Bool {
  key = key_of(name)
  if db.name_holders.get(key) is some(holder) { return holder == user_id }
  db.name_holders.insert(key, user_id)
  true
}

// For a manager whom the server's settings add.
pub fn for_new_manager(db: State, user_id: Str) -> UserName {
  var name: Text = "Manager", number = 1
  while not is_free(db, user_id, name) {
    number += 1
    name = "Manager {number}"
  }

  UserName(name)
}
