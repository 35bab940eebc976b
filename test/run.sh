#!/bin/sh
# Tests the output and exit codes of the built program, $PROGRAM. It runs in an empty folder.
set -eu

# Runs a command, saves what it prints in the files out and err, and checks its exit code.
expect_exit() {
  expected_code=$1
  shift
  code=0
  "$@" > out 2> err || code=$?
  if [ "$code" != "$expected_code" ]; then
    echo "$*: expected exit code $expected_code, but got $code: $(cat err)"
    exit 1
  fi
}

expect_text() {
  grep -qF -- "$2" "$1" || { echo "expected '$2' in $1, but got: $(cat "$1")"; exit 1; }
}

printf '10.0.0.0/24\n10.0.2.0/24\n2001:db8::/64\n2001:db8:0:3::/64\n' > wanted
printf '10.0.1.9\n' > forbidden
cat > expected <<'END'
10.0.0.0/24         # 0 extra addresses
10.0.2.0/24         # 0 extra addresses
2001:db8::/62       # 36,893,488,147,419,103,232 extra addresses
# 3 entries (limit 3), 36,893,488,147,419,103,232 extra addresses in all.
# One more entry would save 36,893,488,147,419,103,232 extra addresses.
END
expect_exit 0 "$PROGRAM" wanted --limit 3 --forbid forbidden
diff expected out

# The report is itself a file of ranges.
expect_exit 0 "$PROGRAM" expected --limit 3
expect_text out '3 entries (limit 3), 0 extra addresses in all'

expect_exit 1 "$PROGRAM" wanted --limit 2 --forbid forbidden
expect_text err 'the smallest limit that works is 3'

mkdir banned
cp forbidden banned/a
echo 203.0.113.0/24 > banned/b
expect_exit 2 "$PROGRAM" wanted --limit 9 --forbid banned/*
expect_text err 'is wanted or forbidden'
expect_exit 2 "$PROGRAM" --limit 9 --forbid banned/*
expect_text err 'is wanted or forbidden'

# README.md's command for forbidding every file in a folder.
forbid_folder() {
  bash -O dotglob -c 'files=(banned/*); "$PROGRAM" wanted --limit 2 "${files[@]/#/--forbid=}"'
}

rm banned/*
expect_exit 2 forbid_folder
printf '203.0.113.0/24 # old' > banned/a
expect_exit 0 forbid_folder
for name in b .hidden '-two words *'; do
  cp forbidden "banned/$name"
  expect_exit 1 forbid_folder
  rm "banned/$name"
done
mkdir banned/more
expect_exit 2 forbid_folder

# A download that fails leaves an empty pipe, and so does naming one pipe twice.
true | expect_exit 2 "$PROGRAM" wanted --limit 2 --forbid /dev/stdin
expect_text err '/dev/stdin: the file is empty'
diff /dev/null out
echo 203.0.113.0/24 | expect_exit 2 "$PROGRAM" /dev/stdin --limit 2 --forbid /dev/stdin
expect_text err '/dev/stdin: the file is empty'
echo '#' | expect_exit 0 "$PROGRAM" wanted --limit 2 --forbid /dev/stdin

echo 10.0.0.1/24 > stray
expect_exit 2 "$PROGRAM" stray --limit 1
expect_text err 'stray:1: 10.0.0.1/24 has stray host bits'

# Each of these 3,000 prefixes is either widened a long way, or cut into as many as 256 entries.
awk 'BEGIN { for (i = 0; i < 3000; i++) print i % 199 "." i % 251 "." i % 241 ".0/" 24 + i % 8 }' > many
expect_exit 0 timeout 30 "$PROGRAM" many --limit 1000 --v4-lengths 0,8,16,32

# STET_FOREIGN_MB limits Python's process alone, so Python is the one that runs out of memory.
awk 'BEGIN { for (i = 0; i < 300000; i++) print "10.0.0.0/8" }' > repeats
expect_exit 102 env STET_FOREIGN_MB=110 "$PROGRAM" repeats --limit 1
diff /dev/null out

expect_exit 0 "$PROGRAM" --help
expect_text out usage
