// Damaged reads of "polymer beads\n", which was written onto four strands of 240 beads.

// Strands 0 to 3, as 240, 237, 243 and 241 beads.
pub const noisy: List<Text> = [
  "DABCDCCCBDBCDDCDBBDADAABAABCDCDCCDDDDCAAADACCDDBAACBDADCBABBAADDCCABBDAAABACDDBDAD"
    + "BDDAAADCBDADDBCDBACDACACACABCCBAADBBCBBDDDDCCBBCABBCBBBAACACCDDDDAAABCAABDADCDBDAD"
    + "DDBDDAAACCBCBDCBDDDCBBBBBCBDAACBACBBADCDCBADCACDCBBADBBDAADBACBADDCDDDABBAAD",
  "DABCDCCCBDBCDDCDBDADAABAABCDCDCCDDDDCAABCACDDBAACADDACBABBBADDDCABBDACBDBDABDBDBDC"
    + "DAACCBDADBBBBBCBCACAAAABCDBACCDBBCDBDDDCCBDAABBBCABBDCAACCDDAAAABBCAADDCDADBDADDCA"
    + "DCDAACACBBBBDCDDDBDDABBABCCBDDACBCBDADCDABBDAACDBCBAABDBACBACDDBDCDAADBBD",
  "DABCCDCCBDBCDDDCABDADABAACDCDCCDDDDCAACCACCDBAACDDADCBABBBADDCDACBDACBABCDBCBDDBDA"
    + "DAADCDDADBBCCBACBBBACCACADCCBCCDBBCDADDDCCBBBABBBAABBAACADDDDDACAABBCBABDDBDADBDAD"
    + "BABDDDAAAACCBDDCBDDDDBBBABCABDAAACBDCBBBADCBABADDAACBCCBADADAACCACADBCDDDBDDAAD",
  "DABCDCCCBDBCDDDBDACAABAABCDCDCCDDDDCADDDACCDBAACCDADABADBAADDBCDDBDADABADDABDBDCDD"
    + "DAADCDDBDBBCCBDCDDCCACCBCABCCBBCCDBBCDADBDCABBCBBBDADBACCAADDDADAADBCADBDADADCDBDD"
    + "ABDCDBDAACBBCDCBDDDDDBBBDBCCDDAABBCCBCDDDCDADDAACDDDCDADBDBACBAABDBCDCDAABAAD",
]

// Another read of strand 2, as 242 beads.
pub const strand_2_again: Text =
  "DABCDCCCBDBCDDCDBDADAABAABCDCDCCDDDDCAACCACCDBAACDDADCBABBBADDCCACBDACADABBCDBCBDB"
    + "DADAADCDDAABBCCBACBBDACCCACADCCBCCDBBCDADDDCCBBBABBBABBACAADDDDDACAABBCBABDBDCDBDA"
    + "DBABDDDAAAACCCBDCBCDDDDBBBABCADAACBDCBBADCBABAADAACBCCBADADAADCACADBCDDDBDDAAD"

// A spare, as 238 beads.
pub const noisy_spare: Text =
  "DABCDCCCBDBCDDCDBDADAABAABCDCDCCDDDDCACDCDCCDBADCAAADBBABBCADDBCADBDACABBBCDDDDBDB"
    + "DDDCCADCBBADBBACBBCDBCBCCABABCCBCCDBBCCBDDCCABAAABBABABBACCACDBDADABBBCDABDACADBDD"
    + "DDBDDAAADCBBBCCBDDCDDBBBBCCBDCBCBCCDCABCAABADAACDADADBDBACBACBBBCDADADDAAD"

// These have 211, 221, 216, 222, 215 and 210 beads.
pub const shortened: List<Text> = [
  "DABCDCCCBDBCDDCDDADAABAABDDCCDDDCAAADDAACBDADCBABBAADDCCABBDAAAACDDBDADBDDAAADBDAD"
    + "DBCDBACDACACCACACAADBBCBDDDCCBBCABBBDCBBACACCDDAAABCABDADCDBADDBDDAAACBCBDCBDDDCBB"
    + "BCBBDABACBADCDCBADCCDCBBADBDAADBACBDDCDDDABBAAD",
  "DABCDCCCBDBCDDCDBDADAABAABCCDCDDDDCAABCACCDBAACADADCBABBBADDDCABDACABDBDABDBDBDADA"
    + "ACCBDADBBBBACDBCAAAABCDBADBBCDBDDDCBAAABBBCABBDCAACCDDAABADDCDDBDADCADDAACACBBBDCD"
    + "DBDDABBABCCBDDACCBBDADCDABBDAACDCBAABDBACBACDDBCDCDADBBAD",
  "DBCDCCCBDBDDCDBDADAABAABCDCDCCDDDDCACCACCDBACDDADCBABBBADDCCCBDACABABCDBCDBDAADCDD"
    + "AABBCCBACBBDACCACADCCCDBBCDADDDCCBBBABBBABBACADDDDACAABBCABDBDBDADBABDDAAAACCBDDCB"
    + "DDDBBBBCBDAACBDCBBADCBABDACBCCBADADAACACADBCDDBDDAAD",
  "DABCDCCCBDCDDCDBADAABAABCDCDCCDDDDCADDDACDBAACCDADABADBAADDCDBDACADDABDBDCDDDAADCD"
    + "DBDBBCCBDCDDCACCBCABCCBCDBBCDADBDCABBCABBBDADBACADDDAAADBCADBDADADDBDDABDCDBDAACBB"
    + "CCBDDBBBDBCCDAABCCBCDDCDADADAACDDCDADBDBACBAABDBCDCDAABAAD",
  "DBCDCCCDCDDDBDADAAAABCDCDCDDDDCDDDACCDBACCDADBADBAADDBCDDBACABADDABDBDCDDDAADCDBDB"
    + "BCCBDCDDCCBCBCCBBCDBBCDADBDCABBCABBBDADBACADDDDAADBCADBDADADCBDABDCDBDAACBBCDCBDDD"
    + "DBBBDBCCDAABBCCBCDDCDAADAACDCDADBDBACAABBCDCDAABAAD",
  "DBCDCBDBCDDDDADAABAACDCDCCDDDDCAAADACCDBAABDADCBBBAACCABDAABACDDBDABDDAADCBDADDBCD"
    + "BADACACCACABCAADBBCBBDDCCBBCABBBCBBACACCDDDDAAABBCAABDCDBDADDDBDDDAAACCBCBDCBDDDCB"
    + "BBBCBBAACBCBBADCDCBACCDCBADBDAADBACBDDCDDABBAA",
]
