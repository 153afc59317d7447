// The kind of hazard that a lesson is about.
pub table Topic | label: Str {
  ground        | "Ground control"
  air           | "Ventilation and gas"
  vehicles      | "Mobile equipment"
  isolation     | "Isolation and energy"
  blasting      | "Explosives"
  emergency     | "Emergencies"
  health        | "Health and PPE"
  general       | "General"
}
