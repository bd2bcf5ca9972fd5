# The loops that the scripts use, for `draw_named`. Each lists the columns of every row's X and O.

# --- Chains of small knots

# These have 119,357,062 diagrams.
four_trefoils='0,3 1,5 2,0 3,1 4,6 5,8 6,2 7,9 8,11 9,4 10,12 11,13 12,7 13,10'

# These end with 8,538,622 diagrams. The survey lists their symmetric families side by side.
four_slack_trefoils='8,11 9,12 4,7 5,8 0,3 1,4 2,0 3,1 6,2 7,5 10,6 11,9 14,10 15,13 16,14 12,15
  13,16'

# These have more diagrams than any search can see.
five_trefoils='12,15 13,16 8,11 9,12 4,7 5,8 0,3 1,4 0,2 1,3 2,6 5,7 6,10 9,11 10,14 13,15 14,18
  17,19 18,20 16,19 17,20'

# This has 196,058,150 diagrams, and only a doubled front of it has a ruling.
doubled_ruling_chain='5,10 6,11 4,0 2,5 3,1 0,2 1,4 7,3 8,6 9,7 10,8 14,9 15,12 16,13 17,14 11,15
  12,16 13,17'

# --- Knots that the survey counts

# This has 29,867,576 diagrams.
knot_of_size_18='1,12 13,4 7,9 8,0 9,2 12,5 14,1 15,6 17,14 11,3 16,7 0,15 2,10 6,11 10,17 4,8 5,13
  3,16'

# This has 90,313,142 diagrams.
knot_of_size_21='3,9 6,2 5,20 19,3 7,14 10,17 8,15 14,16 13,7 0,11 15,10 18,6 20,13 9,12 11,4 16,8
  1,5 2,19 17,0 4,18 12,1'

# Its 32,175,660 diagrams only just fit in 1G when they're packed.
barely_packed_knot='11,3 36,25 14,8 34,9 4,12 26,22 7,1 6,5 30,28 37,0 21,26 38,16 35,10 3,33 23,7
  33,23 15,14 13,37 16,19 32,38 2,32 29,24 1,17 10,11 5,18 24,34 0,2 28,35 20,29 8,6 27,36 31,30
  25,20 22,31 18,13 12,21 9,4 17,15 19,27'

# The survey gives up on this with 24M, and only just fits in 32M.
barely_counted_knot='35,25 18,13 2,31 12,22 30,6 31,23 10,29 15,24 20,1 11,7 3,28 17,2 13,4 25,8
  27,20 22,17 4,30 26,33 21,19 23,21 29,11 1,3 32,14 7,32 16,9 0,12 33,27 34,0 9,15 6,10 28,5 5,16
  8,34 24,35 14,26 19,18'

# One symmetric family is too large for its job's share of 16M, and is listed again alone.
large_family_knot='26,10 16,12 0,23 22,26 10,25 20,18 6,2 5,13 12,24 8,19 25,21 9,5 4,8 19,7 2,0
  15,11 14,22 21,6 17,1 7,3 18,14 13,17 1,16 11,9 24,20 23,4 3,15'

# Listing its symmetric families takes most of 16M.
listing_heavy_knot='11,5 9,30 4,8 0,7 18,1 21,2 14,20 23,19 3,29 1,22 28,0 24,31 10,25 13,26 6,12
  15,11 27,21 25,14 20,24 16,23 2,17 5,18 30,4 7,3 19,13 17,6 12,16 8,15 26,9 29,10 22,28 31,27'

# The count takes 175 MB one way round, and doesn't fit the way that looks better at first.
fits_other_way_knot='14,28 13,19 1,18 4,25 23,6 30,22 24,11 17,27 10,15 19,30 27,0 21,5 8,21 25,17
  2,12 28,2 0,29 20,16 3,9 16,4 22,8 11,3 7,20 26,7 5,24 6,14 12,1 15,13 29,10 18,26 9,23'

# The way round that looks better at first takes a hundred times as long, so the count is paused.
quick_other_way_knot='12,4 21,5 22,19 9,11 7,20 19,0 6,21 14,10 4,13 17,12 0,14 20,8 2,7 3,9 5,2
  11,1 8,15 10,3 13,16 15,17 18,6 16,22 1,18'

# Rulings can't show that this has no kink.
no_ruling_knot='3,22 0,12 10,15 2,5 16,20 4,9 13,17 8,19 1,9 6,21 3,14 11,16 2,10 4,18 0,17 7,20
  6,15 8,22 13,18 5,12 11,19 7,21 1,14'

# A walk finds a kink that the short search doesn't, and then there are 292,765,743 diagrams.
walked_knot='17,21 8,28 4,8 33,23 34,4 16,0 21,25 11,34 18,2 30,33 6,18 36,31 7,14 15,3 1,27 32,30
  12,19 14,6 31,5 20,15 9,20 28,35 2,17 22,26 13,29 3,24 5,11 0,38 29,32 27,36 37,1 19,16 24,13
  25,10 35,22 38,9 26,7 23,37 10,12'

# --- Loops with too many diagrams to count

# It takes little memory to count past the most that any search can see.
uncountable_knot='20,0 11,32 29,18 1,25 9,23 28,5 15,33 0,16 17,30 8,1 2,26 30,11 12,21 13,2 21,28
  31,14 24,22 6,15 26,9 19,29 16,24 3,19 33,13 4,7 32,8 27,10 7,3 18,6 25,12 5,20 23,17 22,27 14,4
  10,31'

# With 16M the count passes that too, but with 64M the search finds a kink.
uncountable_until_kink='8,19 24,30 24,31 7,35 4,18 5,36 7,20 3,18 29,31 10,33 6,34 2,19 1,14 9,15
  10,35 21,27 23,29 0,27 12,36 2,22 15,23 9,20 11,28 28,32 11,26 6,21 12,32 5,22 4,13 17,26 13,25
  1,17 8,25 0,30 16,34 14,33 3,16'

# The flood spills three times, and then the count passes the most that any search can see.
spilling_loop='10,17 14,25 32,16 19,1 0,22 18,27 8,19 15,31 4,10 23,37 33,2 1,24 7,13 35,8 20,34
  22,18 16,28 29,21 34,26 37,14 28,11 13,5 31,30 36,32 5,4 3,33 6,36 25,0 27,7 2,38 30,3 21,23 12,20
  38,9 17,6 9,12 11,35 26,29 24,15'

# The survey and the flood both meet a kink, but the search runs out of room before it does.
far_kink_loop='21,15 12,5 4,12 1,29 18,22 11,14 6,26 34,20 0,27 22,2 9,23 26,4 30,0 32,24 2,10 28,19
  8,11 14,34 7,8 35,1 16,3 17,9 33,17 15,16 29,18 19,25 31,21 25,30 24,13 5,28 27,35 3,33 10,31 13,6
  23,7 20,32'

# --- Loops that fill the memory

# This ends at size 13, where a packed diagram is smallest.
dead_end_at_13='23,22 13,7 11,10 9,16 5,27 12,20 16,18 3,9 7,4 8,26 25,3 6,17 2,5 18,19 15,25 22,0
  26,21 17,14 10,2 21,11 1,13 20,8 19,23 27,24 0,1 14,12 24,15 4,6'

# Even with 2G, the survey, the quick search and the packed search each fill the memory.
costly_knot_of_size_16='8,5 15,13 10,14 11,0 9,15 3,1 4,2 7,3 1,6 13,4 2,7 5,10 0,9 12,8 14,11 6,12'

# The survey would take 20 MB if it didn't give up.
survey_of_20_mb='44,42 20,21 35,3 21,24 26,45 34,41 22,30 42,15 5,18 4,19 28,10 9,32 16,38 8,13
  43,23 37,31 29,14 39,9 7,26 10,11 40,35 33,37 0,2 12,28 24,12 11,34 45,17 17,5 3,16 13,29 2,7
  25,44 30,27 1,8 41,6 23,25 14,36 19,43 31,20 15,22 6,39 18,40 36,0 32,4 27,1 38,33'

# It would take 770 MB to count this knot.
survey_of_770_mb='16,25 1,10 6,18 29,21 23,20 0,19 4,17 18,24 20,11 14,5 10,27 24,28 19,14 32,1
  26,30 31,12 15,0 28,29 27,13 13,26 22,3 8,15 9,31 11,2 5,22 25,8 21,16 30,9 17,6 12,4 7,32 3,23
  2,7'

# These two are simplified many times, with the flood and the quick search side by side.
long_simplified_52='40,7 50,5 15,49 25,47 46,11 18,33 10,48 49,12 17,38 43,24 28,9 19,30 6,17 9,40
  44,34 4,41 34,4 27,25 33,36 14,26 42,15 7,20 21,23 39,3 13,16 47,35 20,8 45,43 23,6 41,42 11,45
  16,0 24,18 35,51 5,32 30,28 0,46 26,19 32,22 48,37 3,1 1,10 22,2 37,21 12,39 8,31 29,13 36,27
  38,14 51,50 2,44 31,29'

long_simplified_44='0,27 31,43 23,7 29,41 10,29 19,38 1,25 16,18 14,34 15,42 12,22 33,9 36,24 30,20
  9,13 8,10 38,1 6,8 11,21 2,0 24,33 43,19 4,31 17,4 41,40 39,37 26,14 5,3 32,28 3,16 27,35 22,32
  40,36 42,30 25,23 21,6 20,17 34,39 35,12 28,26 37,11 13,15 7,5 18,2'

# The quick search fills the memory, and then the packed search fills it again.
twice_filling_knot='8,11 7,39 10,16 4,28 15,27 33,36 24,32 1,35 13,29 0,12 18,21 9,17 20,26 14,38
  25,37 3,6 2,34 5,11 23,39 10,22 28,31 19,27 30,36 8,24 7,35 13,16 4,12 15,21 9,33 20,32 1,38 29,37
  0,6 18,34 5,17 23,26 14,22 25,31 3,19 2,30'

# --- Loops that could take too long

# Every column has the same length, so its diagrams look alike from close up.
look_alike_knot='28,39 24,45 21,30 6,18 3,40 25,46 31,65 11,50 27,71 12,17 2,29 14,37 22,34 8,19
  13,68 9,73 16,69 0,66 51,63 10,48 15,70 1,35 20,56 41,72 57,62 47,74 7,59 4,67 53,64 38,58 43,54
  39,60 36,45 21,33 18,55 40,61 5,46 26,65 11,42 27,32 17,44 29,52 37,49 23,34 8,28 13,24 9,30 6,16
  3,66 25,63 10,31 15,50 35,71 12,56 2,72 14,62 22,74 7,19 4,68 53,73 58,69 0,54 51,60 36,48 33,70
  1,55 20,61 5,41 26,57 42,47 32,59 44,67 52,64 38,49 23,43'

# This untangles, but the search drowns in it, and a walk either soon finds a kink or gets lost.
drowning_loop='45,1 37,7 35,6 30,28 29,26 27,25 38,3 24,33 26,5 28,24 25,34 33,35 6,37 9,30 18,11
  7,32 39,50 41,8 5,22 34,13 32,41 3,44 8,15 13,16 31,27 40,38 46,39 47,51 12,23 1,49 14,17 36,4
  22,42 4,40 15,36 16,14 17,43 42,2 11,29 50,20 49,0 48,10 51,19 0,48 21,18 20,12 19,21 23,9 10,31
  2,45 43,46 44,47'
