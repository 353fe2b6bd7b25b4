# The plate and the instrument. Volumes are in microliters.
plate 8x12
capacity 200
minimum 1
