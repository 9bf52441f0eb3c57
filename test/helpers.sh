# What the scripts share. It has no #! line, so it isn't run by itself.

# Fails unless a line of the file out matches this extended regular expression.
expect_line() {
  grep -qE -- "$1" out || { echo "no line of the output matches '$1'"; exit 1; }
}
