# What the scripts here share. It has no #! line, so it isn't run as a test.

# Runs a command that has to end with this exit code, as in: expect_exit 1 "$PROGRAM" recover ...
expect_exit() {
  wanted=$1
  shift
  code=0
  "$@" || code=$?
  [ "$code" = "$wanted" ]
}
