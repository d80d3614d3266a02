// What a couple asks for.
import json { Json }
import sql { Row }
import time { Date }

const need_letters = ascii_set("abcdefghijklmnopqrstuvwxyz0123456789-")

// Something that a wedding may need, such as "catering" or "generator". Rules compare these by
// their spelling, so there's only one way to write each.
pub type Need = Text
  where 1 <= it.size <= 40 and it.bytes.all(letter => need_letters.has(letter)),
    "must be 1 to 40 lower-case letters, digits and hyphens"

// The one need with a rule of its own: a wedding is held in one place.
pub const venue: Need = "venue"

pub type Needs = List<Need> where it.size <= 100, "may have at most 100 needs"

pub type Guests = Int where 1 <= it <= 10_000

pub data Wedding { date: Date, guests: Guests, needs: Needs }
  where not needs.is_empty(), "must have at least one need"

pub Wedding is Json
pub Wedding is Row
