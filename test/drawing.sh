# Ways to draw a loop in the file puzzle. Each sets `loop` to what a failure should call it.

# Takes the columns of each row's X and O.
draw() {
  loop="a loop of size $#"
  printf '%s\n' "$@" | awk -F, -v size=$# '{
    for (i = 0; i < size; i++) printf "%s", (i == $1 ? "X" : i == $2 ? "O" : ".")
    print ""
  }' > puzzle
}

# Takes a name from loops.sh.
draw_named() {
  eval "draw \$$1"
  loop=$1
}

# Takes a size and a seed.
draw_scrambled() {
  loop="the puzzle of size $1 and seed $2"
  "$PROGRAM" scramble --size "$1" --seed "$2" > puzzle
}

# Takes a torus knot's size and step, and draws so many of them in a row. A trefoil is 5 and 2.
draw_chain() {
  loop="a chain of $3 torus knots of size $1 and step $2"
  awk -v size="$1" -v step="$2" -v count="$3" 'BEGIN {
    for (first = 0; first < size * count; first += size) for (row = 0; row < size; row++) {
      a = first + row
      b = first + (row + step) % size
      if (row == 0 && first > 0) a--
      if (b == first + size - 1 && b < size * count - 1) b++
      printf "%*s+%*s+\n", (a < b ? a : b), "", (a < b ? b - a : a - b) - 1, ""
    } }' > puzzle
}

# Takes a prime size that's 2 more than a multiple of 3, and draws a knot whose corners are at
# cubes.
draw_cubes() {
  draw $(awk -v n="$1" 'BEGIN { for (i = 0; i < n; i++) print i ^ 3 % n "," (i + 37) ^ 3 % n }')
}

# Takes a size, a number of copies and a seed. Draws a random loop with no kink in view, which is
# made of that many copies of one piece. A symmetric knot is counted in a way of its own.
draw_random() {
  draw $(random_corners "$@")
  loop="the loop of 'draw_random $*'"
}

random_corners() {
  awk -v size="$1" -v copies="$2" -v seed="$3" '
    function below(n) { seed = seed * 16807 % 2147483647; return seed % n }
    function lineup(places,   piece, i, j, gap, is_short) {
      piece = size / copies
      do {
        for (i = 0; i < piece; i++) { j = below(i + 1); places[i] = places[j]; places[j] = i }
        for (i = 0; i < piece; i++) places[i] += piece * below(copies)
        for (i = piece; i < size; i++) places[i] = (places[i - piece] + piece) % size
        is_short = 0
        for (i = 0; i < size; i++) {
          gap = (places[(i + 1) % size] - places[i] + size) % size
          if (gap == 1 || gap == size - 1) is_short = 1
        }
      } while (is_short)
    }
    BEGIN {
      lineup(columns)
      lineup(rows)
      for (i = 0; i < size; i++) ends[rows[i]] = columns[i] "," columns[(i + size - 1) % size]
      for (i = 0; i < size; i++) print ends[i]
    }'
}

# Replaces the puzzle with where its steps end. That's the last picture, and only pictures have
# lines that begin with a number.
draw_dead_end() {
  "$PROGRAM" solve --memory 4M puzzle > steps || true
  awk '/^ *1 [^0-9]*$/ { last = "" } /^ *[0-9]+ [^0-9]*$/ { last = last $0 "\n" }
    END { printf "%s", last }' steps > puzzle
  loop="the dead end of $loop"
}
