#!/bin/sh
# Tests the output and exit codes of the built program, $PROGRAM. It runs in an empty folder.
set -eu

# Runs a command, saves what it prints in the files out and err, and checks its exit code.
expect_exit() {
  expected_code=$1
  shift
  code=0
  "$@" > out 2> err || code=$?
  if [ "$code" != "$expected_code" ]; then
    echo "$*: expected exit code $expected_code, but got $code: $(cat err)"
    exit 1
  fi
}

expect_text() {
  grep -qF -- "$2" "$1" || { echo "expected '$2' in $1, but got: $(cat "$1")"; exit 1; }
}

umask 022
for server in s1 s2 s3; do
  mkdir -p fleet/$server/etc/ssh
  for file in a b c d e f g h shadow; do echo usual > fleet/$server/etc/$file; done
  ln -s /usr/share/zoneinfo/UTC fleet/$server/etc/localtime
  # A survey that followed these links, or opened this pipe, would never end.
  ln -s / fleet/$server/etc/root
  ln -s /dev/zero fleet/$server/etc/zero
  ln -s loop fleet/$server/etc/loop
  mkfifo fleet/$server/etc/pipe
done
expect_exit 0 "$PROGRAM" fleet/*

chmod 4644 fleet/s1/etc/shadow
chmod 777 fleet/s2/etc/ssh
ln -sfn ../nowhere fleet/s3/etc/localtime
touch "fleet/s3/etc/$(printf 'bad\377\nname')"
find fleet -printf '%p %m %s %C@\n' > before
expect_exit 1 "$PROGRAM" fleet/*
expect_text out '4 lone deviations'
expect_text out 'etc/shadow: file 4644 instead of file 0644'
expect_text out 'etc/ssh: folder 0777 instead of folder 0755'
expect_text out 'etc/localtime: link to ../nowhere instead of link to /usr/share/zoneinfo/UTC'
expect_text out 'etc/bad\xff\x0aname: extra file 0644'
find fleet -printf '%p %m %s %C@\n' | diff before -

# A server's own folder may be named by a link, or by a dot.
mv out expected
ln -s fleet/s2 s2
expect_exit 1 "$PROGRAM" fleet/s3/. s2 fleet/s1/etc/..
diff expected out

# Making a device takes privileges, so these two servers are both /dev. Reading zero would never end.
ln -s /dev d1
ln -s /dev d2
expect_exit 0 "$PROGRAM" --consensus --ignore '*' --ignore '!null' --ignore '!zero' d1 d2
expect_text out 'null: char device 1:3 0666 (2 of 2)'
expect_text out 'zero: char device 1:5 0666 (2 of 2)'

expect_exit 2 sh -c '"$PROGRAM" fleet/* > /dev/full'

expect_exit 0 "$PROGRAM" --help
expect_text out usage
