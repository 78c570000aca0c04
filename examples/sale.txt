# Ann and Cho each record a sale by Van Aelst, at almost the same time. Only one of them is written.
archives Amsterdam Basel Chicago Dublin Edinburgh
tolerate 1

liar Basel refuses

delay 10

at 0 Ann writes Harbour at Dusk = Van Aelst
at 300 Ann sells Harbour at Dusk = Van Aelst > Okafor
at 305 Cho sells Harbour at Dusk = Van Aelst > Duarte
at 600 Ben reads Harbour at Dusk
