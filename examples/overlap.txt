# Ben reads while Ann's second revision has only reached Amsterdam. With Basel's inflated number,
# that makes two archives that report something newer than revision 1, so he has to read again.
archives Amsterdam Basel Chicago Dublin Edinburgh
tolerate 1

liar Basel inflates 99

delay 10
delay 90 Ann
delay 10 Ann Amsterdam

at 0 Ann writes Harbour at Dusk = Van Aelst
at 500 Ann writes Harbour at Dusk = Van Aelst > Galerie Moreau
at 700 Ben reads Harbour at Dusk
