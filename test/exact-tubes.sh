#!/bin/sh
# Runs the built program, $PROGRAM, on tubes that are small enough to spell out.
set -eu
. "$(dirname "$0")/helpers.sh"

echo hi > file
cat > strands <<END
beadlab 1
size 3
sha256 98ea6e4f216f2fb4b69fff9b3a44842c38686ca685f3f55dc48c5d3fb1107be4
strand-bytes 2
parity 25
watermark 9
pore none
CDDBBACDCCBBABABADCACCACBDABDADCCDDCCDABBCACAAABDACBCDCBDCBDAACABBDAAADDBDACACBDCBDBBDCACDACCCDADABACBCCADACADABAABDABDACCBBB
CDDBBACDCCBBABABADCACCACBDABDADCCDDCBCABBCCCCACBDAAACDCBDDBBDCCABBDDCADDCDDCAABACCDBADDACBACACDAACBADBCDADBCADABAADCABDBCCAAB
END

# The same strands, from a pore that stutters on every bead.
cat > reads <<END
beadlab 1
size 3
sha256 98ea6e4f216f2fb4b69fff9b3a44842c38686ca685f3f55dc48c5d3fb1107be4
strand-bytes 2
parity 25
watermark 9
pore insert 1 drop 0 misread 0
CCDDDDBBBBAACCDDCCCCBBBBAABBAABBAADDCCAACCCCAACCBBDDAABBDDAADDCCCCDDDDCCCCDDAABBBBCCAACCAAAAAABBDDAACCBBCCDDCCBBDDCCBBDDAAAACCAABBBBDDAAAAAADDDDBBDDAACCAACCBBDDCCBBDDBBBBDDCCAACCDDAACCCCCCDDAADDAABBAACCBBCCCCAADDAACCAADDAABBAAAABBDDAABBDDAACCCCBBBBBB
CCDDDDBBBBAACCDDCCCCBBBBAABBAABBAADDCCAACCCCAACCBBDDAABBDDAADDCCCCDDDDCCBBCCAABBBBCCCCCCCCAACCBBDDAAAAAACCDDCCBBDDDDBBBBDDCCCCAABBBBDDDDCCAADDDDCCDDDDCCAAAABBAACCCCDDBBAADDDDAACCBBAACCAACCDDAAAACCBBAADDBBCCDDAADDBBCCAADDAABBAAAADDCCAABBDDBBCCCCAAAABB
END

"$PROGRAM" encode file -o /dev/stdout --strand-bytes 2 --parity 25 --watermark 9 > got 2> said
cmp strands got
[ "$(cat said)" = 'wrote 3 bytes onto 2 strands (250 beads)' ]

summary='read 2 strands (500 beads), with insert 1, drop 0 and misread 0'
"$PROGRAM" damage strands -o /dev/stdout --noise 0 --insert 1 > got 2> said
cmp reads got
[ "$(cat said)" = "$summary" ]
"$PROGRAM" damage strands -o /dev/null --noise 0 --insert 1 > got
[ "$(cat got)" = "$summary" ]

# Runs `damage`, which has to be refused with this message, and to print and write nothing.
damage_is_refused() {
  before=$(ls -A; cksum strands)
  expect_exit 2 "$PROGRAM" damage "$1" -o "$2" > got 2> said
  [ "$(cat said)" = "beadlab: $3" ]
  [ ! -s got ]
  [ "$(ls -A; cksum strands)" = "$before" ]
}

echo AXA | cat strands - > bad
damage_is_refused strands ./strands 'strands is both the input and the output'
damage_is_refused bad absent/out 'bad, line 10: expected only the beads A, B, C and D'
damage_is_refused reads out 'reads has already been through a pore'

# A tube of format 2 with CR LF, which has three of its four strands and both spares.
sed 's/$/\r/' > reads <<END
beadlab 2
size 14
sha256 ad2ad8aa2752dfb20485fdaa5b0dfe994f59dcf4fa41172425c97ab1f35b36a2
strand-bytes 4
parity 100
watermark 1
spares 50
pore none
DABCDCCCBDBCDDCDBDADAABAABCDCDCCDDDDCABDCCCCDBAABADACBBCBBAADDBCACBDACABAADBBDBDBADDAADCADADCBCCDACDBCDCCACBBCCBACCBBCDBDCDCAABAABDBDABDACAACCDDADAABBCAABCADACBDADDACDCDAAAACABBDCDDDBDDBBBADCCDDAACBCBBCACCBABADAACDCDBADBDAADBDCBDBCBDDADBAAA
DABCDCCCBDBCDDCDBDADAABAABCDCDCCDDDDCACDCDCCDBADCAAADBBABBCADDBCADBDACABBBDDDDBDBDDDCADCBBADBBACBBCDBCBCCABABCCBCCDBBCCBDDCCABAAABBBBABBACCACDBDADABBBCDABDACADBDADDDBDDDAAADCBBBCCBDDCDDBBBBBCCBDCBCBCCDCADCAABADAACDADBADBDBACBACBBBCDADADDAAD
DABCDCCCBDBCDDCDBDADAABAABCDCDCCDDDDCADDDACCDBAACCDADABADBAADDBCDDBDACABADDABDBDCDDDAADCDDBDBBCCBDCDDCACCBCABCCBBCDBBCDADBDCABBCABBBDADBACAADDDDADAADBCADBDADADCDBDDABDCDBDAACBBCDCBDDDDDBBBDBCCDDAABBCCBCDDCDADADAACDDCDADBDBACBAABDBCDCDAABAAD
DABCDCCCBDBCDDCDBDADAABAABCDCDCCDDDDCAACCACCDBAACDDADCBABBBADDCCACBDACABABCDBCBDBDADAADCDDAABBCCBACBBDACCACADCCBCCDBBCDADDDCCBBBABBBAABBACADDDDDACAABBCBABDBDADBDADBABDDDAAAACCBDDCBBDDDDBBBABCABDAACBDCBBADCBABADAACBCCBADADAACCACADBCDDDBDDAAD
DABCDCCCBDBCDDCDBDADAABAABCDCDCCDDDDCAAADACCDBAACBDADCBABBAADDCCABBDAAABACDDBDADBDDAAADCBDADDBCDBACDACACCACABCCBAADBBCBBDDDCCBBCABBBDCBBACACCDDDDAAABBCAABDADCDBDADDDBDDDAAACCBCBDCBDDDDCBBBBBCBBDAACBACBBADCDCBADCACDCBBADBDAADBACBDDCDDDABBAAD
END

"$PROGRAM" recover reads -o /dev/stdout > got 2> said
echo 'polymer beads' | cmp - got
printf 'recovered 14 bytes, and the checksum agrees\nrebuilt 1 strand from spares\n' | cmp - said
