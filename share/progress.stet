// How far a traded game has got.
pub table Progress | label: Str {
  waiting          | "Not sent yet"
  sent             | "On its way"
  arrived          | "Arrived"
}
