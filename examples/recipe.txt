A key is the letter K, and then a dash and a part for each rule.
A part is made of three-digit groups, with dots between them.
Before you begin, drop any spaces around each cell.

Columns
  card is a number.
  name is a text.
  class is one of these choices, from lowest to highest: A, B, casual.
  hours is a number.
  skills is a list of choices, with semicolons or commas between them.
  registered is a date.

Rule 1: by class
  Write 501.001 for A, 501.002 for B, 501.003 for casual.

Rule 2: when class is not casual: by hours, missing last
  Go on only if class is not casual. Otherwise the part is just 000.
  If hours is missing, the part is just 999.
  Write hours times 100 as a NUMBER.

Rule 3: when class is A: first if skills has crane
  Go on only if class is A. Otherwise the part is just 000.
  Write 001 if skills has crane, and otherwise 002.

Rule 4: when class is A and skills has crane: by registered, missing last
  Go on only if class is A and skills has crane. Otherwise the part is just 000.
  If registered is missing, the part is just 999.
  Write registered, in the form YYYYMMDD, as a NUMBER.

Rule 5: when class is B: by registered descending, missing first
  Go on only if class is B. Otherwise the part is just 000.
  If registered is missing, the part is just 000.
  Write registered, in the form YYYYMMDD, as a NUMBER, FLIPPED.

Rule 6: when class is casual: by card rotating from 400
  Go on only if class is casual. Otherwise the part is just 000.
  Begin with 001 if card >= 400, and otherwise with 002.
  Write card as a NUMBER.

Rule 7: by name
  Write name as TEXT.

Rule 8: by card
  Write card as a NUMBER.

IF       Only an empty cell is missing, and it meets none of <, <=, > and >=.
         Whoever doesn't meet "is A or B" meets "is not A or B".
         A choice may be in either case, and spaces around it don't count.
         An earlier date is lower.
NUMBER   Split its digits into groups of three from the right, and pad the first with
         zeros. Before them, write 500 plus the count of groups. Zero has no groups.
         A negative number is the positive one, FLIPPED.
         So 0 is 500, 1250 is 502.001.250,
         and -1250 is 497.998.749.
FLIPPED  Take each of the value's groups from 999.
TEXT     Make it PLAIN. Write 100 plus each UTF-8 byte (a is 97),
         and end with 001.
         So Li is 208.205.001, and Lin is 208.205.210.001.
         In an IF, texts compare by these groups, from the left.
PLAIN    Drop invisible characters (Unicode's default ignorables), and use lower case.
         Join letters that are stored in pieces (Unicode's NFC). Replace each
         character that's listed under SPELLING, and take the accents
         (U+0300-U+036F) off any other letter. Then join pieces again.
         Leave one ordinary space between words, and none at either end.
         So Strauß is strauss, and Núñez–Li is nunez-li.
SPELLING Write these. U+ begins a character's number, and a dash between two is a range.
         " for “ ” „ ″; ' for ʻ ʼ ‘ ’ ′; - for ‐ ‑ ‒ – — −; a for ⱥ; ae for æ ǣ ǽ;
         b for ƀ ƃ ɓ; c for ƈ ȼ; d for ð đ ƌ ɖ ɗ; dz for ǆ ǳ; e for ǝ ɇ ə ɛ; f for ƒ;
         ff for ﬀ; ffi for ﬃ; ffl for ﬄ; fi for ﬁ; fl for ﬂ; g for ǥ ɠ ɣ; h for ħ;
         i for ı ɨ ɩ; ij for ĳ; j for ɉ; k for ĸ ƙ; l for ŀ ł ƚ; lj for ǉ;
         n for ŉ ŋ ƞ ɲ; nj for ǌ; o for ø ǿ ɔ ɵ; oe for œ; p for ƥ; q for ɋ; r for ɍ;
         s for ſ ʃ ẛ; ss for ß; t for ŧ ƭ ʈ ⱦ; u for ʉ ʊ; v for ʋ ʌ; y for ƴ ɏ;
         z for ƶ ǯ ȥ ʒ; μ for µ; σ for ς; ϓ for ϓ; ϔ for ϔ; г for ґ;
         й for й; U+0565 U+057E for U+0587; U+0627 for U+0622 U+0623 U+0625;
         U+0643 for U+06A9; U+0648 for U+0624; U+064A for U+0626 U+0649 U+06CC;
         U+06C1 for U+06C2; U+06D2 for U+06D3; U+06D5 for U+06C0; U+10FB for U+1CBB;
         U+10FC for U+1CBC; U+105C9 for U+105C9; U+105E4 for U+105E4;
         0-9 for U+0660-U+0669 U+06F0-U+06F9 U+0966-U+096F U+09E6-U+09EF U+0E50-U+0E59
         U+1040-U+1049; !-~ for U+FF01-U+FF5E; nothing for U+0300-U+036F U+0591-U+05BD
         U+05BF U+05C1 U+05C2 U+05C7 U+0640 U+064B-U+065F U+0670.
