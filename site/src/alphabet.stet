// The house alphabet, as the strokes of a pen. The page does its own lettering, so it knows where
// the ink goes without asking the browser or depending on a font.
//
// Each drawing is an SVG path that starts at x = 0. Capitals run from y = 0 down to the baseline at
// 100, small letters start at 30, and descenders reach 130.

pub table drawing(letter: Char) -> Str? {
  'A'  => "M0,100 Q16,48 36,0 Q54,48 70,100 M13,69 L57,65"
  'B'  => "M2,3 L0,100 M2,3 Q56,-5 56,23 Q56,44 14,49 Q62,46 62,71 Q62,100 0,100"
  'C'  => "M64,10 Q56,0 44,0 Q0,6 0,56 Q0,100 38,100 Q54,100 66,87"
  'D'  => "M2,2 L0,100 M2,2 Q68,-2 68,47 Q68,98 0,100"
  'E'  => "M56,0 L2,3 L0,100 L58,97 M2,50 L46,47"
  'F'  => "M56,0 L2,3 L0,100 M2,52 L45,49"
  'G'  => "M64,9 Q56,0 44,0 Q0,6 0,56 Q0,100 36,100 Q68,99 69,56 L38,58"
  'H'  => "M2,0 L0,100 M63,0 L61,100 M1,53 L62,49"
  'I'  => "M2,0 L0,100"
  'J'  => "M48,0 L48,66 Q48,100 23,100 Q3,100 0,77"
  'K'  => "M2,0 L0,100 M58,0 Q32,30 2,54 M18,42 Q38,74 62,100"
  'L'  => "M2,0 L0,100 L53,97"
  'M'  => "M0,100 Q3,48 9,0 L43,72 L78,0 Q83,48 85,100"
  'N'  => "M0,100 L2,0 Q30,54 64,100 L66,0"
  'O'  => "M40,0 Q0,3 0,53 Q0,100 36,100 Q75,98 75,47 Q75,0 40,0"
  'P'  => "M2,3 L0,100 M2,3 Q60,-5 60,28 Q60,60 2,61"
  'Q'  => "M40,0 Q0,3 0,53 Q0,100 36,100 Q75,98 75,47 Q75,0 40,0 M44,71 L78,108"
  'R'  => "M2,3 L0,100 M2,3 Q59,-5 59,26 Q59,53 12,56 Q40,74 62,100"
  'S'  => "M56,8 Q46,0 33,0 Q3,2 3,25 Q3,41 30,48 Q60,56 60,74 Q59,100 27,100 Q10,100 0,89"
  'T'  => "M0,3 L68,0 M34,2 L32,100"
  'U'  => "M2,0 L0,58 Q0,100 31,100 Q63,100 64,56 L65,0"
  'V'  => "M0,0 Q14,52 33,100 Q53,52 68,0"
  'W'  => "M0,0 Q8,52 23,100 L49,26 L73,100 Q90,52 99,0"
  'X'  => "M2,0 L63,100 M62,0 L0,100"
  'Y'  => "M0,0 Q13,31 32,54 M65,0 Q51,31 32,54 L31,100"
  'Z'  => "M3,3 L61,0 L0,100 L63,97"
  'a'  => "M50,36 Q42,30 32,30 Q0,35 0,70 Q0,100 21,100 Q41,98 49,68 M51,31 Q48,72 53,100"
  'b'  => "M2,-3 L0,98 M2,56 Q14,30 31,30 Q52,31 52,62 Q50,100 18,100 Q8,100 0,95"
  'c'  => "M46,37 Q40,30 31,30 Q0,34 0,69 Q0,100 27,100 Q39,100 48,92"
  'd'  => "M49,36 Q42,30 32,30 Q0,35 0,70 Q0,100 21,100 Q41,98 49,68 M52,-3 Q48,62 53,100"
  'e'  => "M2,67 Q50,68 50,47 Q49,30 30,30 Q0,33 0,68 Q0,100 28,100 Q41,100 51,91"
  'f'  => "M45,0 Q40,-3 35,-3 Q16,-2 16,28 L15,100 M0,39 L39,36"
  'g'  => "M49,36 Q42,30 32,30 Q0,35 0,68 Q0,96 21,96 Q41,94 49,66 M51,31 L50,98 Q49,130 24,130 Q12,130 4,123"
  'h'  => "M2,-3 L0,100 M1,62 Q14,30 33,30 Q50,30 50,56 L50,100"
  'i'  => "M1,33 L0,100 M2,4 L2,6"
  'ı'  => "M1,33 L0,100"
  'j'  => "M22,33 L22,104 Q22,131 0,129 M22,4 L22,6"
  'k'  => "M2,-3 L0,100 M44,31 Q25,52 2,68 M16,59 Q30,82 48,100"
  'l'  => "M2,-3 L0,82 Q0,100 12,100"
  'm'  => "M1,31 L0,100 M1,58 Q11,30 27,30 Q41,30 41,54 L40,98 M41,58 Q51,30 67,30 Q81,30 81,54 L81,100"
  'n'  => "M1,31 L0,100 M1,62 Q14,30 33,30 Q50,30 50,56 L50,100"
  'o'  => "M29,30 Q0,32 0,67 Q0,100 26,100 Q55,98 55,63 Q55,30 29,30"
  'p'  => "M2,31 L0,130 M2,56 Q14,30 31,30 Q52,31 52,62 Q50,100 19,100 Q9,100 1,95"
  'q'  => "M49,36 Q42,30 32,30 Q0,35 0,70 Q0,100 21,100 Q41,98 49,68 M51,31 L49,130"
  'r'  => "M1,31 L0,100 M1,62 Q12,27 38,31"
  's'  => "M43,35 Q35,30 26,30 Q3,31 3,48 Q3,59 23,64 Q46,70 46,82 Q45,100 21,100 Q8,100 0,93"
  't'  => "M16,8 L14,78 Q14,100 30,100 Q36,100 41,96 M0,36 L40,33"
  'u'  => "M1,31 L0,73 Q0,100 18,100 Q38,99 48,66 M50,31 Q47,72 52,100"
  'v'  => "M0,31 Q10,68 26,100 Q42,68 53,31"
  'w'  => "M0,31 Q6,68 19,100 L40,46 L60,100 Q74,68 81,31"
  'x'  => "M2,31 L50,100 M49,31 L0,100"
  'y'  => "M0,31 Q10,66 28,94 M54,31 Q38,80 22,114 Q15,130 3,129"
  'z'  => "M3,33 L47,31 L0,100 L49,98"
  '0'  => "M31,0 Q0,2 0,52 Q0,100 28,100 Q59,98 59,48 Q59,0 31,0"
  '1'  => "M0,20 L24,0 L22,100"
  '2'  => "M2,20 Q10,0 30,0 Q54,0 54,25 Q54,52 0,100 L58,97"
  '3'  => "M3,10 Q14,0 29,0 Q53,0 53,22 Q53,42 21,48 Q57,47 57,72 Q56,100 25,100 Q9,100 0,90"
  '4'  => "M46,100 L48,0 L0,71 L64,68"
  '5'  => "M54,0 L9,2 L4,46 Q58,30 57,69 Q55,100 24,100 Q9,100 0,91"
  '6'  => "M46,0 Q0,14 0,66 Q0,100 28,100 Q56,99 56,69 Q56,44 32,44 Q12,44 1,64"
  '7'  => "M0,3 L58,0 Q30,46 18,100"
  '8'  => "M30,0 Q5,1 5,23 Q5,38 29,47 Q57,58 57,76 Q56,100 28,100 Q0,100 0,77 Q0,58 29,47 Q53,38 53,21 Q53,0 30,0"
  '9'  => "M55,36 Q44,56 24,56 Q0,56 0,31 Q0,1 28,0 Q56,0 56,34 Q56,86 12,100"
  '.'  => "M0,97 L2,99 L3,96 L0,97"
  ','  => "M8,94 Q9,107 0,117"
  '!'  => "M5,-2 L2,68 M0,97 L2,99 L3,96 L0,97"
  '?'  => "M0,14 Q9,-1 27,-1 Q50,0 50,21 Q50,36 35,46 Q22,54 22,69 M20,97 L22,99 L23,96 L20,97"
  '¡'  => "M0,128 L3,60 M2,32 L4,34 L5,31 L2,32"
  '¿'  => "M50,114 Q41,129 23,129 Q0,128 0,107 Q0,92 15,82 Q28,74 28,60 M27,32 L29,34 L30,31 L27,32"
  ':'  => "M1,43 L3,45 L4,42 L1,43 M0,97 L2,99 L3,96 L0,97"
  ';'  => "M7,43 L9,45 L10,42 L7,43 M8,94 Q9,107 0,117"
  '…'  => "M0,97 L2,99 L3,96 L0,97 M30,97 L32,99 L33,96 L30,97 M60,97 L62,99 L63,96 L60,97"
  '\'' => "M1,-2 L0,24"
  '"'  => "M1,-2 L0,24 M25,-2 L24,24"
  '’'  => "M8,-2 Q9,13 0,24"
  '‘'  => "M9,-2 Q0,9 1,24"
  '”'  => "M8,-2 Q9,13 0,24 M32,-2 Q33,13 24,24"
  '“'  => "M9,-2 Q0,9 1,24 M33,-2 Q24,9 25,24"
  '-'  => "M0,62 L30,60"
  '–'  => "M0,62 L54,60"
  '—'  => "M0,62 L96,59"
  '_'  => "M0,112 L62,111"
  '('  => "M24,-6 Q0,20 0,56 Q0,92 22,118"
  ')'  => "M2,-6 Q24,20 24,56 Q24,92 0,118"
  '['  => "M25,-6 L2,-5 L0,117 L23,116"
  ']'  => "M2,-5 L25,-6 L23,116 L0,117"
  '<'  => "M44,22 L0,56 L43,88"
  '>'  => "M1,22 L44,54 L0,88"
  '/'  => "M44,-4 L0,108"
  '+'  => "M0,57 L52,55 M27,29 L25,83"
  '='  => "M1,43 L51,41 M0,72 L50,70"
  '*'  => "M22,-2 L22,46 M0,10 L44,34 M44,9 L0,35"
  '~'  => "M0,64 Q12,42 28,57 Q44,72 56,50"
  '#'  => "M26,6 L14,96 M56,6 L44,96 M4,36 L70,34 M0,68 L66,66"
  '&'  => "M72,100 Q14,46 14,22 Q15,0 33,0 Q50,0 50,18 Q50,34 24,48 Q0,62 0,78 Q0,100 25,100 Q54,99 68,56"
  '$'  => "M52,16 Q3,0 3,29 Q3,43 28,49 Q55,56 55,71 Q54,102 0,85 M29,-8 L26,110"
  '%'  => "M70,0 L10,100 M15,2 Q0,3 0,20 Q0,36 14,36 Q29,35 29,18 Q29,2 15,2 M66,64 Q51,65 51,82 Q51,98 65,98 Q80,97 80,80 Q80,64 66,64"
  'ß'  => "M0,100 L1,30 Q2,-2 27,-2 Q48,-1 48,20 Q48,38 25,45 Q57,50 57,75 Q56,104 22,99"
  'ø'  => "M29,30 Q0,32 0,67 Q0,100 26,100 Q55,98 55,63 Q55,30 29,30 M52,22 L3,108"
  'Ø'  => "M40,0 Q0,3 0,53 Q0,100 36,100 Q75,98 75,47 Q75,0 40,0 M70,-6 L5,106"
  'æ'  => "M6,37 Q15,30 26,30 Q45,31 44,58 Q44,100 18,100 Q0,100 0,83 Q0,64 44,64 Q90,66 90,47 Q89,30 71,30 Q44,33 44,68 Q44,100 69,100 Q81,100 91,91"
  'Æ'  => "M0,100 Q22,48 52,3 L104,0 M52,3 L52,100 L106,97 M53,50 L95,47 M16,69 L52,66"
  'œ'  => "M27,30 Q0,32 0,67 Q0,100 24,100 Q50,98 50,63 Q50,30 27,30 M51,67 Q97,68 97,47 Q96,30 78,30 Q50,33 50,68 Q50,100 76,100 Q88,100 98,91"
  'Œ'  => "M105,0 L42,2 Q0,4 0,53 Q0,100 38,100 L107,97 M58,2 L56,99 M58,50 L97,47"
  else => none
}

// By the custom of the trade, I has crossbars when it stands alone as a word.
pub const barred_i = "M1,1 L39,0 M20,1 L18,99 M0,100 L38,99"

// A tail would hide a cedilla, so it's turned over and put above, as in a Latvian ģ.
pub const turned_cedilla = "M8,-16 Q-6,-6 -2,9"

// An accent is centered on x = 0, and drawn at the height for a small letter.
pub table accent_drawing(accent: Char) -> Str? {
  '\u{300}' => "M-9,-6 L6,9"
  '\u{301}' => "M11,-6 L-4,9"
  '\u{302}' => "M-14,9 L1,-6 L15,9"
  '\u{303}' => "M-19,8 Q-10,-7 0,3 Q10,13 20,-2"
  '\u{304}' => "M-16,6 L17,5"
  '\u{308}' => "M-12,4 L-12,6 M14,4 L14,6"
  '\u{30a}' => "M1,-14 Q-11,-14 -11,-2 Q-11,10 1,10 Q13,10 13,-2 Q13,-14 1,-14"
  '\u{30c}' => "M-13,-6 L1,9 L16,-6"
  '\u{327}' => "M3,102 Q18,126 -8,129"
  else      => none
}
