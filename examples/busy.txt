# Nine archives, two liars, an uneven network and writes that overlap. Try other seeds.
archives Amsterdam Basel Chicago Dublin Edinburgh Florence Geneva Hanoi Istanbul
tolerate 2

liar Basel stale
liar Geneva forges Tom Ripley
liar Geneva inflates 500
liar Geneva silent
liar Geneva erratic

delay 5..90
delay 300..900 Hanoi

at 0 Ann writes Harbour at Dusk = Van Aelst
at 0 Cho writes The Orchard = Lindqvist > Duarte
at 400 Ann writes Harbour at Dusk = Van Aelst > Galerie Moreau
at 420 Cho writes Harbour at Dusk = Van Aelst > Okafor
at 550 Ben reads Harbour at Dusk
at 580 Dev reads Harbour at Dusk
at 600 Ben reads The Orchard
at 2000 Ben reads Harbour at Dusk
