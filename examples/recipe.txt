A key is the letter K, and then a dash and a part for each rule.
A part is made of three-digit groups, with dots between them.

Columns
  card is a number.
  name is a text.
  class is one of these choices, from lowest to highest: A, B, casual.
  hours is a number.
  skills is a list of choices, with semicolons or commas between them.
  registered is a date.

Rule 1: by class
  Write 501.001 for A, 501.002 for B, 501.003 for casual.

Rule 2: when class is not casual: by hours, missing last
  Go on only if class is not casual. Otherwise the part is just 000.
  If hours is missing, the part is just 999.
  Write hours times 100 as a NUMBER.

Rule 3: when class is A: first if skills has crane
  Go on only if class is A. Otherwise the part is just 000.
  Write 001 if skills has crane, and otherwise 002.

Rule 4: when class is A and skills has crane: by registered, missing last
  Go on only if class is A and skills has crane. Otherwise the part is just 000.
  If registered is missing, the part is just 999.
  Write registered, in the form YYYYMMDD, as a NUMBER.

Rule 5: when class is B: by registered descending, missing first
  Go on only if class is B. Otherwise the part is just 000.
  If registered is missing, the part is just 000.
  Write registered, in the form YYYYMMDD, as a NUMBER, FLIPPED.

Rule 6: when class is casual: by card rotating from 400
  Go on only if class is casual. Otherwise the part is just 000.
  Begin with 001 if card >= 400, and otherwise with 002.
  Write card as a NUMBER.

Rule 7: by name
  Write name as TEXT.

Rule 8: by card
  Write card as a NUMBER.

IF       Only an empty cell is missing, and it meets none of <, <=, > and >=.
         Whoever doesn't meet "is A or B" meets "is not A or B".
         An earlier date is lower. Texts compare by their groups as TEXT, from the left.
         A choice may be in either case, and spaces around it don't count.
NUMBER   Split its digits into groups of three from the right, and pad the first with
         zeros. Before them, write 500 plus the count of groups. Zero has no groups.
         A negative number is the positive one, FLIPPED.
         So 0 is 500, 1250 is 502.001.250,
         and -1250 is 497.998.749.
TEXT     Use lower case, single spaces and straight quotes, and drop accents. Write
         100 plus each UTF-8 byte (a is 97), and end with 001.
         So Li is 208.205.001, and Lin is 208.205.210.001.
FLIPPED  Take each of the value's groups from 999.
