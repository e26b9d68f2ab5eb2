// Markets, ways to win them, and words of the page that several files of tests use.

// Little Curd at its start, as `drawn` reads it.
pub const first_market = """
  . ↙ # . .
  # . . . #
  . . S . .
  O ↘ . . .
  . . . . .
  """

// The code of Little Curd's layout, and the same with the scale moved to C2.
pub const curd = "own-dry-o3xoo-xooox-oosoo-c4ooo-ooooo"
pub const curd_c2 = "own-dry-o3xoo-xosox-ooooo-c4ooo-ooooo"

// The keys that win a town.
pub const curd_at_par = "right up left"
pub const puddleby_at_par = "up right down"
pub const puddleby_over_par = "down up right down"

pub const hint_counts = "A hint counts: bronze at best"
pub const make_button = "Make a market from here"

// The judge's reasons why a layout doesn't pass, as README.md numbers them.
pub const reason_1 = "With no shoppers at all, the cheese could still stop on my scale."
pub const reason_2 = "There's no way to my scale within twelve rolls."

pub const reason_3 =
  "None of the shortest ways is stopped by a shopper who fell in an earlier roll."
