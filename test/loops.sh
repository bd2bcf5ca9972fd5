# The loops that the scripts use, for `draw_named`. Each lists the columns of every row's X and O.

# --- Chains of small knots

# These end with 8,538,622 diagrams. The survey lists their symmetric families side by side.
four_slack_trefoils='8,11 9,12 4,7 5,8 0,3 1,4 2,0 3,1 6,2 7,5 10,6 11,9 14,10 15,13 16,14 12,15
  13,16'

# --- Knots that the survey counts

# The survey gives up on this with 24M, and only just fits in 32M.
barely_counted_knot='35,25 18,13 2,31 12,22 30,6 31,23 10,29 15,24 20,1 11,7 3,28 17,2 13,4 25,8
  27,20 22,17 4,30 26,33 21,19 23,21 29,11 1,3 32,14 7,32 16,9 0,12 33,27 34,0 9,15 6,10 28,5 5,16
  8,34 24,35 14,26 19,18'

# One symmetric family is too large for its job's share of 16M, and is listed again alone.
large_family_knot='26,10 16,12 0,23 22,26 10,25 20,18 6,2 5,13 12,24 8,19 25,21 9,5 4,8 19,7 2,0
  15,11 14,22 21,6 17,1 7,3 18,14 13,17 1,16 11,9 24,20 23,4 3,15'

# The way round that looks better at first takes a hundred times as long, so the count is paused.
quick_other_way_knot='12,4 21,5 22,19 9,11 7,20 19,0 6,21 14,10 4,13 17,12 0,14 20,8 2,7 3,9 5,2
  11,1 8,15 10,3 13,16 15,17 18,6 16,22 1,18'

# --- Loops with too many diagrams to count

# The flood spills three times, and then the count passes the most that any search can see.
spilling_loop='10,17 14,25 32,16 19,1 0,22 18,27 8,19 15,31 4,10 23,37 33,2 1,24 7,13 35,8 20,34
  22,18 16,28 29,21 34,26 37,14 28,11 13,5 31,30 36,32 5,4 3,33 6,36 25,0 27,7 2,38 30,3 21,23 12,20
  38,9 17,6 9,12 11,35 26,29 24,15'

# The survey and the flood both meet a kink, but the search runs out of room before it does.
far_kink_loop='21,15 12,5 4,12 1,29 18,22 11,14 6,26 34,20 0,27 22,2 9,23 26,4 30,0 32,24 2,10 28,19
  8,11 14,34 7,8 35,1 16,3 17,9 33,17 15,16 29,18 19,25 31,21 25,30 24,13 5,28 27,35 3,33 10,31 13,6
  23,7 20,32'

# --- Loops that could take too long

# This untangles, but the search drowns in it, and a walk either soon finds a kink or gets lost.
drowning_loop='45,1 37,7 35,6 30,28 29,26 27,25 38,3 24,33 26,5 28,24 25,34 33,35 6,37 9,30 18,11
  7,32 39,50 41,8 5,22 34,13 32,41 3,44 8,15 13,16 31,27 40,38 46,39 47,51 12,23 1,49 14,17 36,4
  22,42 4,40 15,36 16,14 17,43 42,2 11,29 50,20 49,0 48,10 51,19 0,48 21,18 20,12 19,21 23,9 10,31
  2,45 43,46 44,47'
