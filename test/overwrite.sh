#!/bin/sh
# However the trace and --out are named, neither it nor the machine's file is replaced. A simulated
# machine has no redirections, so this takes the built program.
set -e

printf '# a comment\nR 0\n' > trace
cp trace original
ln -s trace symbolic
ln trace hard

refused() {
  what=$1
  shift
  status=0
  "$PROGRAM" "$@" > printed 2> message || status=$?
  test "$status" -eq 2
  test "$(cat message)" = "memcurve: --out would overwrite the $what"
  test ! -s printed
  cmp trace original
}

for command in map regions cells; do
  for out in trace ./trace symbolic hard; do
    refused trace "$command" trace -o "$out"
    refused trace "$command" - -o "$out" < trace
    refused trace "$command" /dev/stdin -o "$out" < trace
    refused trace "$command" - -o "$out" <> trace
    { read -r _; refused trace "$command" - -o "$out"; } < trace
    refused "machine's file" "$command" original --machine trace -o "$out"
    refused "machine's file" "$command" original --machine /dev/stdin -o "$out" < trace
  done

  # Any other output is saved, whether it's new, or already there with the trace's contents.
  "$PROGRAM" "$command" trace > expected
  "$PROGRAM" "$command" - -o "new-$command" < trace
  cmp "new-$command" expected
  cp trace copy
  "$PROGRAM" "$command" - -o copy < trace
  cmp copy expected
  cat trace | "$PROGRAM" "$command" - -o copy
  cmp copy expected

  # A device holds no trace to lose.
  "$PROGRAM" "$command" - -o /dev/null < /dev/null
done
