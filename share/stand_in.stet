// The words that screens show in place of an area's name, and which no area may therefore take.
pub table StandIn | label: Str     | shown_for: Str {
  everyone        | "Everyone"     | "a lesson that goes to all"
  no_area         | "No area"      | "a person who has none"
  removed         | "Removed area" | "one that has been removed"
}
