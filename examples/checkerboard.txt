diluent broth
solution amp 640 mg/L
solution gent 160 mg/L
solution cells 1e7 /mL

samples
     1       2   3
A-C  amp/10  >2  broth

additives
   1-3
A  gent/10
B  gent/20

additives
     1-3
A-C  cells/20

volumes
     1-3
A-C  100
