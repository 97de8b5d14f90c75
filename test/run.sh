#!/bin/sh
# Runs the built program, $PROGRAM, as a worker with a real checker, on the example's pages.
set -e

example=$(dirname "$0")/../example

publish() {
  cp "$example/$1"/*.json staging/
  mv staging/*.json site/inbox/
}

# Waits until both pages have this verdict, and this notice has come. Options for status may follow.
wait_for() {
  for _ in $(seq 300); do
    if [ -f "site/notices/$2" ] && [ "$("$PROGRAM" status site $3 | grep -c "$1")" = 2 ]; then return; fi
    sleep 0.1
  done
  echo "the pages never became $1"
  exit 1
}

umask 022
mkdir -p staging site/inbox
publish pages
"$PROGRAM" run site --checker "$example/checker" > told &
worker=$!
trap 'kill $worker 2> /dev/null || true' EXIT
wait_for failed 00000001.json
"$PROGRAM" findings site | grep -qF '"pages":["/tax","/permits"]'

"$PROGRAM" sources site | grep crest.png | cut -d '"' -f 4 > accepted.txt
wait_for passed 00000001.json "--accept accepted.txt"
wait_for failed 00000001.json

publish fixed
wait_for passed 00000002.json

kill $worker
code=0
wait $worker || code=$?
[ $code = 143 ]

diff - told <<END
1 opened: footer (Contact us): image-alt on 2 pages
2 gone: footer (Contact us)
END

# The team's mailer may run as another user.
ls -l site/notices/00000001.json | grep -q '^-rw-r--r--'

# Neither a pipe nor a link in the inbox can hang the worker or lead it elsewhere.
mkfifo site/inbox/pipe.json
ln -s ../../told site/inbox/link.json
code=0
"$PROGRAM" run site --checker "$example/checker" --once || code=$?
[ $code = 1 ]
[ -p site/rejected/pipe.json ]
[ -L site/rejected/link.json ]
