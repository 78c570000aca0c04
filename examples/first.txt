archives Amsterdam Basel Chicago Dublin Edinburgh
tolerate 1
liar Basel forges Tom Ripley
delay 10

at 0 Ann writes Harbour at Dusk = Van Aelst
at 100 Ann sells Harbour at Dusk = Van Aelst > Okafor
at 200 Ben reads Harbour at Dusk
