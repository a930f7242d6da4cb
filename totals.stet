// Adds up things that are in memory, such as how often a name is written or how long names are.

pub type Total = Int where it >= 0

pub fn add_to(edit total: Total, amount: Total) {
  claim total == old total + amount

  total = total.checked_add(amount) else panic("a total of what fits in memory is below 2^63")
}
