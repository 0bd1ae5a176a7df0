// A truck's supply of salt.

import ./units { Grams, max_grams }

pub data Truck {
  capacity: Grams,

  // The salt that's on board now.
  salt: Grams = 0,

  // All the salt that it has put on the roads.
  spread: Grams = 0,
} where salt <= capacity

// Lets out the salt that's wanted, or what's left if that's less, and returns its weight.
pub fn Truck.dispense(edit self, wanted: Grams) -> Grams {
  proved require @salt + @spread <= max_grams
  claim result == min(wanted, old @salt)
  claim @salt == old @salt - result and @spread == old @spread + result

  given = min(wanted, @salt)
  @salt -= given
  @spread += given
  given
}
