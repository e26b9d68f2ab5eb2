curd: dry, par 3
. ↙ # . .
# . . . #
. . S . .
O ↘ . . .
. . . . .

whey: dry, par 4
↖ . . # .
O . S . .
. ↗ . . #
# . . . .
. . ↙ . .

bumping: dry, par 5
# . ↗ . . #
. . ↗ O . #
# ↗ ↗ . . .
. ↗ . # . .
S . . . . .
. . . . . .

rennet: dry, par 6
O . . . ↖ #
. . ↗ . ↖ .
# . . . . .
. . # # . .
. . . ↖ . .
. . S . ↘ #

puddleby: rainy, par 3
. . ↘ . .
. . . S .
. ↖ . # .
. . O # .
# . . . .

drizzle: rainy, par 5
. ↘ . . ↙ .
. . ↙ # . .
. . . # . .
# ↘ . O # .
. . . . . .
# . . . S .

gloucester: dry, par 7
O . ↖ . . .
. ↙ ↙ ↘ . .
. . . # . #
# S # ↗ . .
. # . . . .
↙ . . . . .

brine: rainy, par 7
. . . ↗ . .
. . . ↙ # #
. . # O . ↙
. . ↗ S ↙ .
# . . . . .
# . . . . .

rind: dry, par 9
. . ↗ . . . .
. . ↗ . ↖ O .
# . . . . . .
. # . . S # .
. . ↙ # . . .
↗ . # . . ↖ .
. . # . ↙ # .

sodden: rainy, par 9
. ↘ O . . # .
. # . . . ↖ .
↗ # . . . S .
. . . ↙ . . .
↗ # . # ↖ . .
. . . . . . #
. . . . ↙ . #

truckle: dry, par 11
. . . ↙ ↖ . ↖
. . . . . . .
# # ↘ . S ↙ .
↗ . . . . . #
. . . . . . .
↖ ↗ . O . . .
# # # . . # ↘

fair: rainy, par 12
↘ # . ↘ . ↘ . .
. . ↙ . . S ↖ .
. # . . . . . .
# . . . . # . .
. # . . . . . ↖
# . # ↙ . . . .
. O . . . # # .
. . ↗ ↘ ↗ # . .

2027-01-08: dry, par 8
. . . . ↘ . #
. . . . . . #
. . # ↖ . ↗ .
↖ # . . ↗ . .
. . # . # S .
# . . . . . .
. ↘ . . . ↗ O

2027-01-09: rainy, par 8
. . . ↗ # . .
. . # # . ↙ .
. . . ↗ . ↗ O
. . . . . . .
# . . ↙ ↘ . S
# . . # . . .
. . # . . . ↘

mild-dry-0: dry, par 5
. . . . ↙ .
. ↗ . S . .
# . . . . .
. ↗ . # . .
↖ # . . O .
. . . . # #

mild-rainy-4711: rainy, par 5
. # . . . .
↘ . # . . ↗
S . . . . .
. # # . . .
. O . . ↖ .
. ↙ # . . .

mature-dry-999999: dry, par 8
↖ . ↗ . # . .
O . . . . S ↘
. # . ↘ # . .
↗ . . . # . .
. . . # ↗ . .
. . . . # . .
. # . . . ↖ .

mature-rainy-12: rainy, par 8
. . . . . . ↗
. . . ↖ ↗ ↘ ↖
# . . # ↘ . .
. . . . # . .
# . . S . . .
. . # ↖ . . .
O . # . # . .

vintage-dry-31: dry, par 11
# # . . ↗ S ↗
. . . . . . .
. . . . ↙ . .
. ↙ . # # . #
# . ↖ . . . O
. ↘ ↘ . . . .
. ↙ # . . . .

vintage-rainy-4294967295: rainy, par 11
. # ↙ . ↙ ↖ .
. . . # . O .
. S . . ↗ . .
. ↘ . . . . #
. # . . . ↘ .
. ↙ . # . . ↘
. # . . . . #
