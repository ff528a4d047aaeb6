# Day shift
need 4 "Pier 4 general"
need 2 crane if skills has crane and class is A
need 3 "top handler" if skills has "top handler"
need 1 lasher if skills has lasher

skip if card is 12 or 44  # away today
