#!/bin/sh
# Fills the largest chip with records, one of which has about as many fields as a page can hold.
set -eu

"$PROGRAM" format big --blocks 4096 --block-size 65536
{
  echo "create wide $(seq -f 'f%g:counter' -s ' ' 3100)"
  seq -f 'create r%g steps:counter dark:flag accent:color' 4094
  echo 'set r4094 accent ff8800'
  seq -f 'set wide f%g 4294967295' 20
  seq -f 'set wide f3100 %g000' 300
} | "$PROGRAM" run big

"$PROGRAM" show big > shown
[ "$(wc -l < shown)" -eq $((3100 + 4094 * 3 + 1)) ]
grep -qx 'r4094 accent #ff8800' shown
grep -qx 'wide f20 4294967295' shown
grep -qx 'wide f3100 300000' shown
grep -q '^erases: [1-9]' shown
"$PROGRAM" layout big | grep -c ': block ' | grep -qx 4095

if "$PROGRAM" create big extra dark:flag 2> err; then exit 1; fi
grep -q 'the flash is full' err

# On that full chip, one alter passes through 100,000 more fields, and 1,000 records are replaced.
{
  echo "alter wide $(seq -f 'add:n%g:flag' -s ' ' 100000) $(seq -f 'drop:n%g' -s ' ' 99999)" \
    'drop:f1 rename:f20:f1'
  seq -f 'remove r%g' 1000
  seq -f 'create r%g steps:counter' 1000
  echo 'remove r4094'
} | "$PROGRAM" run big

"$PROGRAM" show big > shown
[ "$(wc -l < shown)" -eq $((3100 + 1000 + 3093 * 3 + 1)) ]
grep -qx 'wide f1 4294967295' shown
grep -qx 'wide n100000 off' shown

# One reset names all but one of the wide record's fields, and another names none.
"$PROGRAM" reset big wide n100000 $(seq -f 'f%g' 3100 -1 21) $(seq -f 'f%g' 2 19)
[ "$("$PROGRAM" show big | grep '^wide .* [1-9]')" = 'wide f1 4294967295' ]

printf 'add wide f2\nreset wide\nadd wide f3100 7\n' | "$PROGRAM" run big
[ "$("$PROGRAM" show big | grep '^wide .* [1-9]')" = 'wide f3100 7' ]
