diluent buffer
solution dye 100 uM
solution serum
dilution 2

samples
   1         2   3   4
A  dye       >   >   buffer
B  serum/10  >3  .   .

volumes
   1    2    3    4
A  100  100  100  100
B  50   50   .    .
