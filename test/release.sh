#!/bin/sh
# A user's release proves the package's claims again, for their own type of item and without the
# proofs that are saved here. This tries one such release, and slow/ has more.

. test/callers/relying.sh

expect_relying_release nested_record '
data Address { street: Text, zip: Int?, lines: List<Text> }
type Role = admin | member(Int) | guest(Text)
data Item { id: u64, name: Text, email: Text?, home: Address?, role: Role, seat: (Int, Bool) }' \
  'Item { id: 1, name: "ann", email: none, home: none, role: :admin, seat: (1, true) }'

[ "$failures" = 0 ]
