#!/bin/sh
# Tests the output and exit codes of the built program, $PROGRAM. It runs in an empty folder.
set -eu

# Runs a command, saves what it prints in the files out and err, and checks its exit code.
expect_exit() {
  expected_code=$1
  shift
  code=0
  "$@" > out 2> err || code=$?
  if [ "$code" != "$expected_code" ]; then
    echo "$*: expected exit code $expected_code, but got $code: $(cat err)"
    exit 1
  fi
}

expect_text() {
  grep -qF -- "$2" "$1" || { echo "expected '$2' in $1, but got: $(cat "$1")"; exit 1; }
}

mkdir dumps
echo '{"name": "hill", "ports": [{"name": "br0", "type": "other"}]}' > dumps/hill.json
expect_exit 0 "$PROGRAM" dumps --out inventory.json
expect_text inventory.json '"device": "hill"'

# A link is no way around the rule that a dump is never overwritten.
ln -s dumps/hill.json alias.json
expect_exit 2 "$PROGRAM" dumps --out alias.json
expect_text dumps/hill.json '"ports": [{'

# Nor can a link to a file that isn't there yet put the inventory among the dumps.
ln -s dumps/new.json dangling.json
expect_exit 2 "$PROGRAM" dumps --out dangling.json
[ "$(ls dumps)" = hill.json ]

# A link that leads elsewhere is followed, and so is a standard stream's name.
ln -s elsewhere.json latest.json
expect_exit 0 "$PROGRAM" dumps --out latest.json
cmp elsewhere.json inventory.json
expect_exit 0 "$PROGRAM" dumps --out /dev/stdout
cmp out inventory.json

# A standard stream that goes to a log is added to, but not one that goes to a dump.
echo earlier > log
"$PROGRAM" dumps --out /dev/stdout >> log 2> err
{ echo earlier; cat inventory.json; } | cmp - log
"$PROGRAM" dumps --out /dev/stderr 2>> log
cp dumps/hill.json spare.json
expect_exit 2 sh -c '"$PROGRAM" dumps --out /dev/stdout >> spare.json'
cmp spare.json dumps/hill.json
expect_exit 0 "$PROGRAM" dumps --out /dev/null

# A dump may come from a pipe and the inventory may go to one, as with bash's <(…) and >(…).
cat dumps/hill.json | expect_exit 0 "$PROGRAM" /dev/fd/5 --out piped.json 5<&0 < /dev/null
cmp piped.json inventory.json
expect_exit 0 "$PROGRAM" dumps --out /dev/fd/5 5>&1 > /dev/null | cmp - inventory.json

# A survey may come from a pipe too, and a link is no way to overwrite one.
echo '{"sites": [{"name": "Mast", "devices": ["hill"]}]}' > survey.json
cat survey.json | expect_exit 0 "$PROGRAM" dumps --survey /dev/fd/5 5<&0 < /dev/null
expect_text out '"site": "Mast"'
ln -s survey.json notes.json
expect_exit 2 "$PROGRAM" dumps --survey survey.json --out notes.json
expect_text survey.json '"devices": ["hill"]'

# A link that leads out of a folder of dumps is refused in one line, whose advice works.
mkdir linked
ln -s ../dumps/hill.json linked/hill.json
expect_exit 1 "$PROGRAM" linked --out refused.json
echo 'radio-inventory: linked/hill.json: this link leads out of the folder, so name it directly' |
  diff - err
[ ! -e refused.json ]
expect_exit 0 "$PROGRAM" linked/hill.json
cmp out inventory.json

expect_exit 1 "$PROGRAM" missing
expect_text err 'no such file or folder'

expect_exit 0 "$PROGRAM" --help
expect_text out usage
