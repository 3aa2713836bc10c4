#!/bin/sh
# Surveys paths that the system really denies to the built program, $PROGRAM.
set -eu

# Root reads whatever the mode says, so it runs the program without the capabilities for that.
obeying_modes() {
  if [ "$(id -u)" = 0 ]; then
    overrides=-dac_override,-dac_read_search
    setpriv --bounding-set=$overrides --inh-caps=$overrides "$@"
  else
    "$@"
  fi
}

# Surveys the fleet, and expects the given exit code, and the report that's on standard input.
expect_survey() {
  code=0
  obeying_modes "$PROGRAM" fleet/* < /dev/null > out 2>&1 || code=$?
  diff - out
  [ "$code" = "$1" ] || { echo "expected exit code $1, but got $code"; exit 1; }
}

umask 022
touch open closed
chmod 000 closed
if ! obeying_modes cat open || obeying_modes cat closed 2> /dev/null; then
  echo "no mode denies a file to this user" > "$SKIP_FILE"
  exit 0
fi

trap 'chmod -R u+rwx fleet' EXIT
for server in s1 s2 s3 s4 s5 s6 s7; do
  mkdir -p fleet/$server/ssh
  for file in a b c d e f ssh/config ssh/key; do echo usual > fleet/$server/$file; done
done

# Only s1, s2 and s3 can vote on ssh/key, so counting the others as absent would outvote them.
chmod 000 fleet/s4/ssh/key fleet/s5/ssh fleet/s6/ssh/key fleet/s7/ssh/key
expect_survey 3 << END
Surveyed 7 servers and found 1 group.
  4 unreadable paths
  no deviations in what could be checked

Group 1: 7 servers, with a consensus on 9 paths
  Servers: s1, s2, s3, s4, s5, s6, s7

Unreadable, so casting no vote
  ssh: access is denied
    s5
  ssh/key: access is denied
    s4, s6, s7
END

# A file that's really gone is missing. A folder that can be listed but not searched shows its own
# mode and its names, but nothing more of them.
rm fleet/s3/ssh/key
chmod 400 fleet/s6/ssh
chmod 000 fleet/s7
expect_survey 1 << END
Surveyed 7 servers and found 1 group.
  2 lone deviations
  1 ungrouped server
  5 unreadable paths

Group 1: 6 servers, with a consensus on 9 paths
  Servers: s1, s2, s3, s4, s5, s6

  Lone deviations
    s3
      ssh/key: missing (consensus: 2 of 3)
    s6
      ssh: folder 0400 instead of folder 0755 (consensus: 4 of 5)

Ungrouped servers
  s7: no group to compare with

Unreadable, so casting no vote
  the whole folder: access is denied
    s7
  ssh: access is denied
    s5
  ssh/config: access is denied
    s6
  ssh/key: access is denied
    s4, s6
END
