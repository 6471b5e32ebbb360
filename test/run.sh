#!/bin/sh
# Tests the output and exit codes of the built program, $PROGRAM. It runs in an empty folder.
set -eu

# Runs a command, saves what it prints in the files out and err, and checks its exit code.
expect_exit() {
  expected_code=$1
  shift
  code=0
  "$@" > out 2> err || code=$?
  if [ "$code" != "$expected_code" ]; then
    echo "$*: expected exit code $expected_code, but got $code: $(cat err)"
    exit 1
  fi
}

expect_text() {
  grep -qF -- "$2" "$1" || { echo "expected '$2' in $1, but got: $(cat "$1")"; exit 1; }
}

printf 'door: Hall, Attic\n03:12, Maud, Attic\n' > in
expect_exit 0 "$PROGRAM" in
expect_text out Attic

expect_exit 2 "$PROGRAM" missing
expect_text err 'no such file or folder'

expect_exit 0 "$PROGRAM" --help
expect_text out usage

# A bad path exits with 3 as the output and with 2 as the account, whatever is at the other end.
ln -s loop loop
for bad in loop "$(printf '%0300d' 0)" nowhere/file in/file .; do
  for source in in - --seed=1; do
    expect_exit 3 "$PROGRAM" "$source" -o "$bad" < in
  done
  expect_exit 2 "$PROGRAM" "$bad" -o poster
done

# Runs the program on the file `in`, handing it over in one of four ways.
feed() {
  how=$1
  shift
  case $how in
    name) "$PROGRAM" in "$@" ;;
    device) "$PROGRAM" /dev/stdin "$@" < in ;;
    redirect) "$PROGRAM" - "$@" < in ;;
    pipe) cat in | "$PROGRAM" - "$@" ;;
  esac
}

# However the account arrives, no name for it is overwritten, and any other output is written.
cp in original
ln -s in soft
ln in hard
for way in name device redirect pipe; do
  for kind in poster story; do
    for alias in in ./in soft hard; do
      expect_exit 2 feed $way --as $kind -o $alias
      cmp $alias original
    done

    "$PROGRAM" in --as $kind > expected
    tr d b < in > same-size
    "$PROGRAM" --seed 1 --as $kind > earlier
    rm -f new
    for other in same-size earlier new; do
      expect_exit 0 feed $way --as $kind -o $other
      cmp $other expected
    done
    feed $way --as $kind -o /dev/stdout | cmp - expected
    expect_exit 0 feed $way --as $kind -o /dev/null
  done
done

# Nor is an account that isn't the one being read.
printf 'door: Cellar, Shed\n' > another
for source in another - --seed=1; do
  for kind in poster story; do
    for alias in in ./in soft hard; do
      expect_exit 2 "$PROGRAM" "$source" --as $kind -o $alias < another
      expect_text err 'is an account'
      cmp $alias original
    done
  done
done

# Looking for an account doesn't disturb an output that's a stream.
"$PROGRAM" in > expected
expect_exit 0 "$PROGRAM" in -o /dev/stdout
cmp out expected
mkfifo fifo
timeout 30 cat fifo > piped &
expect_exit 0 timeout 30 "$PROGRAM" in -o fifo
wait
cmp piped expected

# Breaking a long word takes linear time, even if any number of its letters fit on a line.
python3 -X utf8 -c 'print("door: A, B\n1:00, " + "\u200b" * 100_000 + "W" * 99 + ", A")' > padded
expect_exit 0 timeout 30 "$PROGRAM" padded
