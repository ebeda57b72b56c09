#!/bin/sh
# Takes 100,000 choices through a sheet and back, and then asks about texts that could be slow.
set -eu

echo 'Lehrer, Lehrers, Lehrer | Lehrerin' > words

# Checks the exit code, and saves what's printed in the files out and err.
run() {
  expected_code=$1
  shift
  code=0
  timeout 60 "$PROGRAM" --words words --style pair "$@" in > out 2> err || code=$?
  [ "$code" = "$expected_code" ] || { echo "$*: exit code $code: $(head -c 300 in)"; exit 1; }
}

paragraphs() {
  awk -v text="$1" 'BEGIN { for (i = 0; i < 100000; i++) print "Im Kurs " i % 50000 " helfen wir *" text "* gern.\n" }'
}

paragraphs 'Lehrer*innen' > in
run 1 --ask
sed 's/^\[ \] \(.*Lehrern\)$/[x] \1/' out > sheet
run 0 --choices sheet
paragraphs 'Lehrerinnen und Lehrern' | cmp - out
run 0 --choices sheet --ask
cmp sheet out

paragraphs 'Maler*innen' > in
run 1 --choices sheet
cmp in out
[ "$(grep -c '^sheet:[0-9]*: unused: ' err)" = 100000 ]

# Each text is one sentence. Keeping every phrase with --plain has to leave it as it is.
for piece in 'A*in ' '„Lehrer*in“ *' '_a **b A*in ' '_a b* ' 'A**in ' '*a*' '\\\\' 'a.' ' ' '# a\n'; do
  awk -v text="$piece" 'BEGIN { printf "*so A*in "; for (i = 0; i < 50000; i++) printf "%s", text }' > in
  run 1 --ask --plain
  sed 's/^\[ \] keep$/[x] keep/' out > sheet
  run 0 --choices sheet --plain
  cmp in out
done
