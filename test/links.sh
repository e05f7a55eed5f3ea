#!/bin/sh
# On a real file system, no link lets --out or --conflicts replace an input.
set -eu

level() { printf '[legend]\n# = wall\n. = floor\n$ = gold\n\n[map]\n%s\n' "$1"; }

mkdir levels
level '#...#' > levels/base
level '#$..#' > levels/ours
level '#..$#' > levels/theirs
cp -R levels untouched
ln -s levels shortcut

# Takes the three inputs and the output.
is_refused() {
  for option in --out --conflicts; do
    code=0
    "$PROGRAM" "$1" "$2" "$3" "$option" "$4" 2> message || code=$?
    [ "$code" = 2 ] || { echo "$option $*: exited with $code"; exit 1; }
    grep -q "is an input, so $option can't replace it" message || { cat message; exit 1; }
    diff -r levels untouched
  done
}

for name in base ours theirs; do
  ln -s "levels/$name" "to-$name"
  ln -s "to-$name" "twice-to-$name"
  ln "levels/$name" "hard-$name"
done

for name in base ours theirs; do
  for out in "to-$name" "twice-to-$name" "hard-$name" "shortcut/$name" "levels/../levels/$name"; do
    is_refused levels/base levels/ours levels/theirs "$out"
  done

  # It may be the inputs that are links.
  is_refused to-base to-ours to-theirs "levels/$name"
  is_refused hard-base hard-ours hard-theirs "to-$name"
done

# A link to any other file is followed, even if that file has the same contents as an input.
cp levels/ours earlier
ln -s earlier to-earlier
"$PROGRAM" to-base to-ours to-theirs --out to-earlier 2> message
[ -L to-earlier ]
grep -qxF '#$.$#' earlier
diff -r levels untouched
