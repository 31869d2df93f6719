# What the scripts in this folder share. It has no #! line, so it isn't run as a test.

# The file `out` has this line, once each run of spaces is cut down to one.
expect_line() {
  tr -s ' ' < out | grep -qxF -- "$1" && return
  echo "expected '$1', but the output begins and ends like this:"
  head -n 30 out
  echo ...
  tail -n 30 out
  exit 1
}
