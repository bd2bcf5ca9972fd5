# Shared by the scripts. Takes the columns of each row's X and O, and draws them in the file puzzle.
draw() {
  printf '%s\n' "$@" | awk -F, -v size=$# '{
    for (i = 0; i < size; i++) printf "%s", (i == $1 ? "X" : i == $2 ? "O" : ".")
    print ""
  }' > puzzle
}

# Takes a size, a number of copies and a seed. Prints a random loop with no kink in view, which is
# made of that many copies of one piece. A symmetric knot is counted in a way of its own.
corners() {
  awk -v size="$1" -v copies="$2" -v seed="$3" '
    function below(n) { seed = seed * 16807 % 2147483647; return seed % n }
    function lineup(places,   piece, i, j, gap, is_short) {
      piece = size / copies
      do {
        for (i = 0; i < piece; i++) { j = below(i + 1); places[i] = places[j]; places[j] = i }
        for (i = 0; i < piece; i++) places[i] += piece * below(copies)
        for (i = piece; i < size; i++) places[i] = (places[i - piece] + piece) % size
        is_short = 0
        for (i = 0; i < size; i++) {
          gap = (places[(i + 1) % size] - places[i] + size) % size
          if (gap == 1 || gap == size - 1) is_short = 1
        }
      } while (is_short)
    }
    BEGIN {
      lineup(columns)
      lineup(rows)
      for (i = 0; i < size; i++) ends[rows[i]] = columns[i] "," columns[(i + size - 1) % size]
      for (i = 0; i < size; i++) print ends[i]
    }'
}

# Draws where the steps for the file puzzle end, in the file dead_end. That's the last picture, and
# only pictures have lines that begin with a number.
find_dead_end() {
  "$PROGRAM" solve --memory 4M puzzle > steps || true
  awk '/^ *1 [^0-9]*$/ { last = "" } /^ *[0-9]+ [^0-9]*$/ { last = last $0 "\n" }
    END { printf "%s", last }' steps > dead_end
}
