# The roster's columns.
field card: unique number
field name: text
field class: one of A, B, casual
field hours: optional number with 2 decimals
field skills: any of crane, lasher, "top handler"
field registered: optional date

# Who goes first. Each rule breaks the ties that those above it leave.
by class
when class is not casual: by hours, missing last
when class is A: first if skills has crane
when class is A and skills has crane: by registered, missing last
when class is B: by registered descending, missing first
when class is casual: by card rotating from --start
by name
by card
