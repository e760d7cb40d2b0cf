# Shared by the scripts here, which run the built program, $PROGRAM, in an empty folder.

# The example's lists of fixers name their files from the project's top folder.
ln -s "$(dirname "$0")/../example" example

# Runs a command, saves what it prints in the files out and err, and checks its exit code.
expect_exit() {
  expected_code=$1
  shift
  code=0
  "$@" > out 2> err || code=$?
  if [ "$code" != "$expected_code" ]; then
    echo "$*: expected exit code $expected_code, but got $code: $(cat err)"
    exit 1
  fi
}

# Checks the whole of a file's text.
expect_text() {
  [ "$(cat "$1")" = "$2" ] || { echo "expected '$2' in $1, but got: $(cat "$1")"; exit 1; }
}

# Checks that the process whose id is in a file has ended.
expect_gone() {
  [ ! -e "/proc/$(cat "$1")" ] || { echo "the process in $1 is still there"; exit 1; }
}

# Prints the day that the awk program in the file $2 draws from the seed $1.
draw_day() {
  awk -v seed="$1" -f example/common.awk -f "$(dirname "$0")/draw.awk" -f "$2"
}
