# One of five archives adds an owner of its own, under an inflated revision number.
archives Amsterdam Basel Chicago Dublin Edinburgh
tolerate 1

liar Basel forges Tom Ripley
liar Basel inflates 1000000

at 0 Ann writes Harbour at Dusk = Van Aelst > Galerie Moreau
at 200 Ben reads Harbour at Dusk
at 400 Ann writes Harbour at Dusk = Van Aelst > Galerie Moreau > Okafor
at 600 Ben reads Harbour at Dusk
