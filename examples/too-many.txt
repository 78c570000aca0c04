# The promise has a limit: two archives tell the same lie, where only one was allowed for.
archives Amsterdam Basel Chicago Dublin Edinburgh
tolerate 1

liar Amsterdam forges Tom Ripley
liar Amsterdam inflates 99
liar Basel forges Tom Ripley
liar Basel inflates 99

delay 10

at 0 Ben reads Harbour at Dusk
