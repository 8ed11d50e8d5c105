#!/bin/sh
# Releases a program that relies on the package's claims, with each kind of item. Run it from the
# package's folder.

. test/callers/relying.sh

expect_relying_release int 'type Item = Int' 1
expect_relying_release text 'type Item = Text' '"ann"'
expect_relying_release pair 'type Item = (Int, Text)' '(1, "ann")'
expect_relying_release list 'type Item = List<Text>' '["ann"]'
expect_relying_release variant 'type Item = guest(Text) | staff(Int, Text?) | nobody' :nobody

# Records of each of these sizes, whose fields take these types in turn.
for size in 2 3 4 8 16; do
  set -- 'Int = 0' 'Text = ""' 'Text? = none' 'List<Text> = []' 'Int? = none' 'Bool = false'
  fields=
  for at in $(seq "$size"); do
    fields="$fields field_$at: $1,"
    set -- "$@" "$1"
    shift
  done

  expect_relying_release "record_of_$size" "data Item {$fields }" 'Item {}'
done

[ "$failures" = 0 ]
