# Shared by the scripts. Takes the columns of each row's X and O, and draws them in the file puzzle.
draw() {
  printf '%s\n' "$@" | awk -F, -v size=$# '{
    for (i = 0; i < size; i++) printf "%s", (i == $1 ? "X" : i == $2 ? "O" : ".")
    print ""
  }' > puzzle
}
