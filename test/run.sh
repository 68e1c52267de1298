#!/bin/sh
# Tests the output and exit codes of the built program, $PROGRAM. It runs in an empty folder.
set -eu

# Runs a command, saves what it prints in the files out and err, and checks its exit code.
expect_exit() {
  expected_code=$1
  shift
  code=0
  "$@" > out 2> err || code=$?
  if [ "$code" != "$expected_code" ]; then
    echo "$*: expected exit code $expected_code, but got $code: $(cat err)"
    exit 1
  fi
}

expect_text() {
  grep -qF -- "$2" "$1" || { echo "expected '$2' in $1, but got: $(cat "$1")"; exit 1; }
}

# The first example in README.md runs as shown, with no warning.
project=$(dirname "$0")/..
expect_exit 0 "$PROGRAM" "$project/examples/arm.harness" --fit
cmp err /dev/null
expect_text out CHANNEL
if sed 's/^./    &/' "$project/examples/arm.harness" out | grep -vxFf "$project/README.md"; then
  echo "README.md doesn't show the lines above"
  exit 1
fi

expect_exit 0 "$PROGRAM" "$project/examples/tangle.harness"
expect_text err 'the search was cut short'

# The quadcopter is drawn the same way from a file and from standard input, and is well-formed XML.
example=$project/examples/quad.harness
expect_exit 0 "$PROGRAM" "$example" -o quad.svg
expect_text err 'lamp is loose'
expect_exit 0 "$PROGRAM" < "$example"
cmp out quad.svg
python3 -c 'import xml.dom.minidom; xml.dom.minidom.parse("quad.svg")'

expect_exit 3 "$PROGRAM" "$example" -o /dev/full

# The design is never replaced, whether it's named, linked to, redirected or piped.
cp "$example" design
ln -s design link
expect_exit 3 "$PROGRAM" design -o link
expect_exit 3 "$PROGRAM" -o design < design
expect_text err "\"design\" isn't a drawing or a report"
expect_exit 3 "$PROGRAM" -o link < design
cat design | expect_exit 3 "$PROGRAM" -o design
expect_exit 3 "$PROGRAM" -o design <> design
expect_exit 3 "$PROGRAM" -o design < /dev/null
cmp design "$example"

# Nor is a copy of it.
cp design copy
expect_exit 3 "$PROGRAM" -o copy < design
cmp copy "$example"

# An earlier drawing can be, and the design may come down a pipe.
echo '<svg/>' > other.svg
expect_exit 0 "$PROGRAM" -o other.svg < design
cmp other.svg quad.svg
cat design | expect_exit 0 "$PROGRAM" -o other.svg
cmp other.svg quad.svg

# Devices and pipes are written to.
expect_exit 0 "$PROGRAM" design -o /dev/null
mkfifo pipe
timeout 60 cat pipe > piped.svg &
expect_exit 0 "$PROGRAM" design -o pipe
wait
cmp piped.svg quad.svg

# So is standard output when it's added to a log, though not to a design.
echo earlier > log
"$PROGRAM" design -o /dev/stdout >> log 2> err
echo earlier | cat - quad.svg | cmp - log
expect_exit 3 sh -c '"$PROGRAM" design -o /dev/stdout >> design'
cmp design "$example"

# Each standard stream has three names. A link to one is judged like any other file.
"$PROGRAM" design --fit > report 2> err
for name in /dev/stdout /dev/fd/1 /proc/self/fd/1 /dev/stderr /dev/fd/2 /proc/self/fd/2; do
  echo earlier > log
  "$PROGRAM" design --fit -o "$name" >> log 2>&1
  echo earlier | cat - report err | cmp - log
done

ln -s /dev/stdout stream
echo earlier > log
expect_exit 3 sh -c '"$PROGRAM" design -o stream >> log'
echo earlier | cmp - log

printf 'junction hub\n\377\n' > in
expect_exit 1 "$PROGRAM" in
expect_text err "isn't UTF-8"

expect_exit 2 "$PROGRAM" missing
expect_text err 'no such file or folder'

expect_exit 0 "$PROGRAM" --help
expect_text out usage
