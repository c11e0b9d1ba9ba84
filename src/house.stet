// An empty house that the registry looks after.
import unicode
import server/store

pub type Name = Text
  where it.char_count() <= 200 and not unicode.trim(it).is_empty(), "must have 1 to 200 characters"

// Electricity for one day, in watt-hours.
pub type Budget = Int where 0 <= it <= 1_000_000

pub type House { pub readonly address: Name, pub budget: Budget }
pub House is store.Row

pub fn House.new(address: Name, budget: Budget) -> House { House { address, budget } }
