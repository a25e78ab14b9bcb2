# Lets a script try check on a large shop. The script first sets these:
#   count    how many times the shop's rows are added
#   prelude  awk that writes the headings, and defines the functions that add a row
#   options  check's options, if any

# Takes awk statements that add the rows for each n, the exit code that check has to end with, and
# the summary that it has to print.
try() {
  awk "$prelude
    BEGIN { for (n = 1; n <= $count; n++) { $1 } }"
  code=0
  timeout 30 "$PROGRAM" check seller.csv market.csv $options > report || code=$?
  if [ "$code" != "$2" ] || [ "$(tail -n 1 report)" != "$3" ]; then
    echo "expected $2 and \"$3\", but check ended with $code: $(tail -n 1 report)"
    exit 1
  fi
}
