// What the user asks of a cleanup.
import ./goal { Goal }

pub data Request {
  days: Size?,  // as the user gave it. If they didn't, age protects nothing from a goal
  goal: Goal?,
  prune: Bool,
}
