// The ways in which a node can be faulty.

pub table Fault | description: Str {
  dead          | "never says anything"
  crash         | "follows the rules, and then stops for good"
}
