#!/bin/sh
# Calls a large morning with the built program: 20,000 workers, 100 jobs and 3,000 places.
set -eu
export LC_ALL=C
workers=${WORKERS:-20000}
places=${PLACES:-30}  # in each job

skills=$(awk 'BEGIN { for (j = 0; j < 100; j++) printf "%ss%d", j ? ", " : "", j }')
cat > rules <<END
field card: unique number
field skills: any of $skills
by card rotating from --start
END

awk -v places="$places" 'BEGIN {
  for (j = 0; j < 100; j++) print "need", places, "job" j, "if skills has s" j
}' > jobs

# The first argument gives worker i's first and last skill, as awk statements, and the second the
# job that they should get. The first workers fill every place, and the rest wait.
check_morning() {
  awk -v workers="$workers" -v places="$places" 'BEGIN {
    print "card,skills" > "roster"
    for (i = 0; i < workers; i++) {
      crew = int(i / places)
      '"$1"'
      skills = "s" first
      for (j = first + 1; j <= last; j++) skills = skills ";s" j
      print i "," skills > "roster"
      if (crew < 100) print i + 1 ". card " i " gets job" ('"$2"')
    }
    print "All jobs are filled."
    print "Next start: " 100 * places
  }' > expected

  # This takes a second or two. The limit leaves room for a slow and busy machine.
  timeout "${SECONDS_ALLOWED:-30}" "$PROGRAM" call rules roster jobs --start 0 > called
  cmp called expected
}

# Everyone fits everything.
check_morning 'first = 0; last = 99' 'crew'

# Each worker in the last crew moves someone along in every job.
check_morning 'first = crew < 99 ? crew : 0; last = crew < 99 ? crew + 1 : 0' '(crew + 1) % 100'

# The earlier a worker is, the more they fit, so each has to leave the early jobs to others.
check_morning 'first = 0; last = crew < 100 ? 99 - crew : 0' '99 - crew'

# From here on there are 300 requests too. Everyone asks for every job, from the last to the first.
awk 'BEGIN {
  for (line = 0; line < 300; line++) {
    print "prefer job" 99 - int(line / 3), "if card >= 0 and card is not", line % 3
  }
}' >> jobs

# Everyone fits everything, so the jobs fill from the last.
check_morning 'first = 0; last = 99' '99 - crew'

# The earlier a worker is, the more they fit, so each has to leave what they asked for to others.
check_morning 'first = crew < 100 ? crew : 99; last = 99' 'crew'

# Each crew fits the jobs up to its own and one more, which is the one that it gets.
check_morning 'first = 0; last = crew < 99 ? crew + 1 : 99' '(crew + 1) % 100'
