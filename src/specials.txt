Put a Lid on It | 12,5 | 0 16
Put a Lid on It | 12,7 | 4 12
Put a Lid on It | 12,9 | 8 8
Put a Lid on It | 12,11 | 12 4
Mind the Gap | 11,2 | 4
Mind the Gap | 9,2 | 8
Mind the Gap | 7,2 | 12
Half and Half | 8,5 | 0 8 16
Half and Half | 7,4 | 0 12 0
Half and Half | 8,7 | 0 12 12
Half and Half | 5,4 | 0 16 0
Half and Half | 5,8 | 0 16 8
Half and Half | 3,4 | 2 16 2
Half and Half | 9,8 | 8 16 0
Fair Shares | 10,3 8,3 | 2 22
Fair Shares | 8,7 9,4 | 4 12
Fair Shares | 4,3 5,2 | 4 20
Fair Shares | 8,7 11,4 | 6 14
Fair Shares | 8,11 9,10 | 6 18
Fair Shares | 8,5 7,4 | 12 0
Fair Shares | 9,4 8,3 | 12 4
Fair Shares | 6,7 8,5 | 12 12
Fair Shares | 8,5 9,4 | 16 0
Fair Shares | 8,9 9,8 | 16 8
Fair Shares | 11,4 8,5 | 20 0
Side Door | 7,6 7,4 | 0 0 4
Side Door | 10,5 12,3 | 0 0 6
Side Door | 10,9 12,3 | 0 2 6
Side Door | 10,9 12,5 | 0 4 4
Side Door | 12,9 10,9 | 0 8 0
Side Door | 6,11 7,2 | 2 2 8
Side Door | 2,11 7,2 | 4 0 8
Side Door | 2,9 7,2 | 4 4 8
Side Door | 2,5 11,2 | 6 8 8
Side Door | 2,9 9,2 | 8 0 8
Side Door | 2,7 9,2 | 8 4 8
Table for Two | 8,11 6,3 5,2 | 2 0
Table for Two | 7,4 11,2 5,2 | 3 0
Table for Two | 10,3 8,3 7,2 | 4 8
Table for Two | 5,4 7,2 5,2 | 6 0
Table for Two | 10,5 8,3 7,2 | 8 2
Table for Two | 8,5 7,4 7,2 | 8 8
Table for Two | 7,4 8,3 7,2 | 12 4
Cold Feet | 11,10 10,9 12,7 | 0 0 3
Cold Feet | 12,7 7,6 3,2 | 0 0 16
Cold Feet | 12,11 12,3 9,2 | 0 1 1
Cold Feet | 11,8 12,7 12,3 | 0 2 4
Cold Feet | 11,10 12,9 12,3 | 0 2 6
Cold Feet | 9,8 12,7 12,3 | 0 2 8
Cold Feet | 12,11 10,11 12,3 | 0 2 10
Cold Feet | 7,8 12,7 12,3 | 0 2 12
Cold Feet | 12,5 12,3 9,2 | 0 3 3
Cold Feet | 12,9 10,9 12,3 | 0 4 8
Cold Feet | 7,8 12,7 12,5 | 0 4 12
Cold Feet | 9,8 7,8 12,3 | 0 6 2
Cold Feet | 12,11 12,5 10,5 | 0 6 5
Cold Feet | 8,11 12,5 10,5 | 0 6 6
Cold Feet | 12,9 12,5 10,5 | 0 7 7
Cold Feet | 9,8 7,8 12,5 | 0 8 4
Cold Feet | 9,8 12,5 10,5 | 0 8 8
Cold Feet | 12,11 11,6 12,5 | 0 10 0
Cold Feet | 8,11 6,11 12,3 | 0 10 2
Cold Feet | 12,9 11,6 12,5 | 0 12 0
Cold Feet | 8,11 6,11 12,5 | 0 12 4
Cold Feet | 9,8 11,6 12,5 | 0 16 0
Cold Feet | 6,7 10,5 12,3 | 1 0 3
Cold Feet | 11,10 12,9 7,2 | 1 0 4
Cold Feet | 6,9 12,7 12,3 | 1 1 0
Cold Feet | 12,11 12,5 7,2 | 1 1 1
Cold Feet | 12,11 12,3 7,2 | 1 2 1
Cold Feet | 8,9 6,9 12,3 | 1 8 3
Cold Feet | 7,8 12,7 7,2 | 2 0 12
Cold Feet | 8,11 12,3 7,2 | 2 1 1
Cold Feet | 6,9 11,6 12,3 | 2 2 0
Cold Feet | 12,9 12,3 7,2 | 2 2 2
Cold Feet | 9,8 7,8 7,2 | 2 4 0
Cold Feet | 8,9 6,9 12,5 | 2 8 6
Cold Feet | 9,8 6,3 5,2 | 3 0 0
Cold Feet | 9,8 12,7 7,2 | 4 0 8
Cold Feet | 9,8 12,3 7,2 | 4 2 2
Cold Feet | 6,9 11,6 12,5 | 4 4 0
Cold Feet | 12,7 11,6 12,5 | 4 16 4
Cold Feet | 12,11 8,9 7,2 | 5 0 0
Cold Feet | 12,9 8,9 7,2 | 6 0 0
Cold Feet | 11,8 12,7 7,2 | 6 0 4
Cold Feet | 9,8 7,6 7,2 | 7 1 0
Cold Feet | 12,7 12,3 7,2 | 7 2 0
Cold Feet | 12,7 12,5 7,2 | 7 4 0
Cold Feet | 12,7 8,3 9,2 | 8 0 0
Cold Feet | 12,7 7,6 7,2 | 8 0 8
Boomerang | 9,6 9,4 3,4 | 0 0 2
Boomerang | 10,7 8,7 7,2 | 0 0 6
Boomerang | 8,9 9,6 3,4 | 0 1 3
Boomerang | 10,7 9,6 7,2 | 0 2 6
Boomerang | 9,6 5,6 3,4 | 0 3 1
Boomerang | 5,4 9,2 3,2 | 0 4 8
Boomerang | 8,7 5,4 9,2 | 0 4 12
Boomerang | 9,6 8,3 9,2 | 0 6 2
Boomerang | 9,6 9,2 7,2 | 0 6 6
Boomerang | 5,6 3,4 9,2 | 0 8 2
Boomerang | 9,6 9,2 6,3 | 0 8 6
Boomerang | 5,8 9,6 7,2 | 0 8 10
Boomerang | 5,8 9,2 6,3 | 0 8 12
Boomerang | 9,8 8,5 7,2 | 0 8 16
Boomerang | 8,5 9,4 9,2 | 0 12 16
Boomerang | 6,5 9,2 7,2 | 2 2 0
Boomerang | 4,9 6,5 6,3 | 2 2 4
Boomerang | 5,8 6,5 6,3 | 2 2 8
Boomerang | 9,6 6,5 6,3 | 2 4 2
Boomerang | 6,5 9,2 6,3 | 2 10 0
Boomerang | 8,5 6,5 6,3 | 2 14 16
Boomerang | 8,7 6,7 9,2 | 4 0 4
Boomerang | 9,6 4,5 5,4 | 4 2 2
Boomerang | 9,6 6,5 7,2 | 4 4 0
Boomerang | 5,8 6,5 7,2 | 4 4 4
Boomerang | 3,12 2,11 9,2 | 4 8 0
Boomerang | 4,5 5,4 9,2 | 4 8 4
Boomerang | 8,5 6,5 7,2 | 4 12 16
Boomerang | 5,6 5,4 9,2 | 8 8 0
Boomerang | 4,11 3,10 2,9 | 12 0 0
Boomerang | 5,8 2,7 9,2 | 16 8 0
Double Corkscrew | 2,9 3,8 5,4 | 0 0 4
Double Corkscrew | 12,9 11,8 2,7 | 0 0 5
Double Corkscrew | 10,9 8,9 2,7 | 0 0 10
Double Corkscrew | 8,11 10,9 2,7 | 0 0 11
Double Corkscrew | 10,9 8,9 2,5 | 0 0 15
Double Corkscrew | 8,11 2,7 2,3 | 0 3 16
Double Corkscrew | 10,9 12,7 2,7 | 0 4 4
Double Corkscrew | 7,12 6,11 2,7 | 0 4 8
Double Corkscrew | 7,12 6,11 2,5 | 0 4 12
Double Corkscrew | 10,9 12,7 2,5 | 0 6 6
Double Corkscrew | 8,9 6,9 2,7 | 0 8 4
Double Corkscrew | 10,9 12,7 3,2 | 0 8 8
Double Corkscrew | 8,9 6,9 3,2 | 0 8 12
Double Corkscrew | 12,9 10,9 2,7 | 0 10 0
Double Corkscrew | 12,11 10,11 2,3 | 0 12 8
Double Corkscrew | 12,9 10,9 2,5 | 0 14 0
Double Corkscrew | 4,11 2,9 2,5 | 1 0 14
Double Corkscrew | 8,11 2,7 3,2 | 1 1 16
Double Corkscrew | 4,11 2,9 2,3 | 1 2 16
Double Corkscrew | 8,11 10,7 2,3 | 1 3 16
Double Corkscrew | 8,9 6,9 12,5 | 1 8 7
Double Corkscrew | 12,9 10,9 3,2 | 1 16 0
Double Corkscrew | 12,9 11,8 7,2 | 2 0 10
Double Corkscrew | 10,9 5,4 5,2 | 2 1 13
Double Corkscrew | 12,11 10,7 2,3 | 2 2 16
Double Corkscrew | 7,12 6,11 12,5 | 2 4 10
Double Corkscrew | 11,12 10,11 3,2 | 2 4 12
Double Corkscrew | 11,10 10,9 12,5 | 2 6 8
Double Corkscrew | 10,9 12,7 7,2 | 2 7 7
Double Corkscrew | 8,9 6,9 12,3 | 2 8 6
Double Corkscrew | 12,11 10,11 3,2 | 2 8 8
Double Corkscrew | 12,9 10,9 5,2 | 2 14 0
Double Corkscrew | 12,9 10,9 2,3 | 2 16 0
Double Corkscrew | 4,11 2,7 5,2 | 3 0 13
Double Corkscrew | 10,9 8,9 5,2 | 3 1 12
Double Corkscrew | 7,12 6,11 12,3 | 3 4 9
Double Corkscrew | 12,7 2,7 7,4 | 4 0 4
Double Corkscrew | 11,8 12,7 2,7 | 4 0 5
Double Corkscrew | 12,9 11,8 9,2 | 4 0 8
Double Corkscrew | 12,11 4,9 2,5 | 4 0 9
Double Corkscrew | 7,12 6,11 7,2 | 4 4 9
Double Corkscrew | 12,11 10,11 5,2 | 4 5 8
Double Corkscrew | 10,9 11,8 9,2 | 4 8 4
Double Corkscrew | 8,9 6,9 9,2 | 4 8 5
Double Corkscrew | 12,9 10,9 7,2 | 4 12 0
Double Corkscrew | 11,12 11,10 11,2 | 5 2 9
Double Corkscrew | 12,11 10,11 11,2 | 5 3 8
Double Corkscrew | 10,9 8,9 9,2 | 5 4 7
Double Corkscrew | 10,9 11,8 11,2 | 5 11 0
Double Corkscrew | 4,11 10,9 12,5 | 6 5 5
Double Corkscrew | 10,9 8,9 11,2 | 7 5 4
Double Corkscrew | 5,8 2,7 5,4 | 8 0 0
Double Corkscrew | 5,8 12,7 2,7 | 8 0 1
Double Corkscrew | 5,8 12,7 2,5 | 8 0 5
Double Corkscrew | 4,11 10,9 7,2 | 8 1 8
Double Corkscrew | 8,11 5,8 9,2 | 8 3 5
Double Corkscrew | 5,8 11,6 7,2 | 8 4 8
Double Corkscrew | 10,9 5,8 12,3 | 8 5 3
Double Corkscrew | 10,9 5,8 9,2 | 8 5 4
Double Corkscrew | 10,9 5,8 11,2 | 8 6 2
Double Corkscrew | 5,8 9,4 11,2 | 8 8 0
Double Corkscrew | 9,8 5,8 11,2 | 8 8 1
Double Corkscrew | 9,8 5,8 3,2 | 8 8 4
Double Corkscrew | 8,11 4,9 2,9 | 8 10 0
Double Corkscrew | 10,9 4,9 12,5 | 9 4 3
Double Corkscrew | 10,9 4,9 12,3 | 10 3 3
Double Corkscrew | 12,9 11,6 9,2 | 11 0 5
Double Corkscrew | 4,11 3,10 3,8 | 12 0 0
Double Corkscrew | 10,9 11,6 9,2 | 12 1 4
Double Corkscrew | 7,12 6,11 5,4 | 12 4 0
Double Corkscrew | 12,9 4,9 12,7 | 13 0 3
Double Corkscrew | 12,9 10,9 12,7 | 13 3 0
Double Corkscrew | 4,11 2,9 5,4 | 14 0 2
Double Corkscrew | 10,9 11,8 12,7 | 14 2 0
Double Corkscrew | 10,9 8,9 5,4 | 15 1 0
Double Corkscrew | 8,9 7,8 11,2 | 16 0 2
Double Corkscrew | 12,9 10,9 5,6 | 16 1 0
