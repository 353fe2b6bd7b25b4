diluent buffer
solution dye 100 uM

samples
     1      2-11  12
A-H  dye/4  >2    buffer

volumes
     1-12
A-H  100
