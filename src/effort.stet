// A limit on a search. It counts steps and not time, so a seed makes the same sheet everywhere.

pub data Effort { steps_left: Int }
pub data OutOfEffort {}

pub fn Effort.spend(edit self, steps: Int) {
  if steps > @steps_left { fail OutOfEffort {} }
  @steps_left -= steps
}
