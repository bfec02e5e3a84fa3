# What the scripts here share. Each reads this in the empty folder that it starts in.
unset VISUAL EDITOR

# An editor that accepts the proposal as it stands, and leaves a copy in the file accepted.
echo 'sed 1d "$1" > accepted; cp accepted "$1"' > accepts.sh

# A script can set this to a command for the program to run under.
run_under=

# sweep EXIT_CODE EDITOR ARGUMENT...
# Runs the program with that editor, saves what it prints in out and err, and checks its exit code.
sweep() {
  expected_code=$1
  editor=$2
  shift 2
  code=0
  EDITOR=$editor $run_under "$PROGRAM" "$@" > out 2> err || code=$?
  if [ "$code" != "$expected_code" ]; then
    echo "with '$editor': expected exit code $expected_code, but got $code: $(cat out err)"
    exit 1
  fi
}

# The last run printed just this.
expect_output() {
  test "$(cat out)" = "$1" || { echo "expected '$1', but got: $(cat out err)"; exit 1; }
}

# expect_text FILE TEXT
expect_text() {
  grep -qF -- "$2" "$1" || { echo "expected '$2' in $1, but got: $(cat "$1")"; exit 1; }
}
