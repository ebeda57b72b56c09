#!/bin/sh
# Runs about 10 MB of text through each style, and then texts that could slow the parsers down.
set -eu

echo 'Lehrer, Lehrers, Lehrer | Lehrerin | die Lehrkraft, Lehrkraft, Lehrkräfte' > words
echo 'Schüler, Schülers, Schüler | Schülerin' >> words
echo 'Gesetz über Lehrer*innen' > titles

paragraphs() {
  awk -v text="Wir danken den *$1* laut dem Gesetz über Lehrer:innen für „Wir Lehrer/innen“.\n" \
    'BEGIN { for (i = 0; i < 100000; i++) print text }'
}

check() {
  "$PROGRAM" --words words --titles titles --style "$1" --plain in > out
  paragraphs "$2" | cmp - out
}

paragraphs 'Lehrer/-innen' > in
check pair 'Lehrerinnen und Lehrern'
check neutral 'Lehrkräften'
check mixed 'Lehrkräften'
check star 'Lehrer*innen'
check colon 'Lehrer:innen'
check slash 'Lehrer/innen'

paragraphs 'Schüler/-innen' > in
check mixed 'Schülerinnen und Schülern'

# None of these has a listed noun to rewrite, so each has to come out as it went in.
for piece in '„' '"' '` `` ' '<a' '<q>' '](' '*' 'A*in' 'Nette*r ' 'der*die ' '„Lehrer*in“ ' \
  '# `a\n' '> a\n# b\n' '&#' '&quot;' '`Gesetz` ' 'Gesetz<b>' \
  '[' '[a]' '](a "' ']( <' ' <!--' '<a b="' '<q></pre>' 'a“\n\n' '>>' '- ' '[^a]: ' 'Gesetz-e-' 'e-' \
  'A*in](' '](a (' '](a (b)' 'aber ' ', um ' '1' 'Gesetz1-' 'A*in1' 'A\\*in.' '¹' \
  'a[' 'a[1]' '[1,' '[1](' '<sup>' 'a<sup>' '<sup><b>' '<a>' '[^' '¹,' '1,' '1a' '1-' 'Gesetz[1, 2]' \
  '„a.“1' '"1' "a'1" "a'" 'a–' 'a.bc–' 'a[b]' 'und/oder ' 'bzw. ' 'an die 3 ' 'a\n# '; do
  awk -v text="$piece" 'BEGIN { for (i = 0; i < 200000; i++) printf "%s", text }' > in
  code=0
  timeout 60 "$PROGRAM" --words words --titles titles --style pair in > out 2> err || code=$?
  if [ -s err ]; then expected_code=1; else expected_code=0; fi
  [ "$code" = "$expected_code" ] || { echo "$piece: exit code $code"; exit 1; }
  cmp in out
done
