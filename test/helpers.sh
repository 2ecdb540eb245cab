# The checks that the scripts share. This file has no #! line, so it isn't run by itself.

# Runs a command, saves what it prints in the files out and err, and checks its exit code.
expect_exit() {
  expected_code=$1
  shift
  code=0
  "$@" > out 2> err || code=$?
  if [ "$code" != "$expected_code" ]; then
    echo "$*: expected exit code $expected_code, but got $code"
    head -n 5 out err
    exit 1
  fi
}

# Checks how many lines of a file match a pattern.
expect_lines() {
  file=$1 expected_count=$2 pattern=$3
  count=$(grep -c -- "$pattern" "$file" || true)
  if [ "$count" != "$expected_count" ]; then
    echo "expected $expected_count lines with '$pattern' in $file, but got $count"
    head -n 5 "$file"
    exit 1
  fi
}
