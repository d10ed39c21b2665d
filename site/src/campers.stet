// The people in the tents. A beach's first tent belongs to the first of them, and so on.

pub table Camper | called: Str | color: Literal | if_dry: Str                                | if_soaked: Str {
  mabel          | "Mabel"     | "#e8564a"      | "Never heard a thing."                     | "Is wringing out the teabags."
  otto           | "Otto"      | "#2fa87c"      | "Says he picked the spot on purpose."      | "Maintains that the map was wrong."
  priya          | "Priya"     | "#9a6be0"      | "Finished her book, and it's still flat."  | "Woke up next to a crab."
  dev            | "Dev"       | "#f08a2c"      | "Has dry socks, and is telling everyone."  | "Has learned that an airbed floats."
  wren           | "Wren"      | "#ec6fae"      | "Wants to pitch nearer the sea next time." | "Was last seen chasing a sandal."
}

pub fn camper_in(tent_number: Int) -> Camper { Camper.all[tent_number] }
