# What the scripts in this folder share. It has no #! line, so it isn't run as a test.

# expect FILE PATTERN: some line of the file matches.
expect() {
  grep -q -- "$2" "$1" || { echo "expected '$2' in $1, which ends:"; tail -n 50 "$1"; exit 1; }
}

# expect_exit CODE COMMAND...
expect_exit() {
  expected=$1
  shift
  code=0
  "$@" || code=$?
  [ "$code" = "$expected" ] || { echo "$*: expected exit code $expected, but got $code"; exit 1; }
}
