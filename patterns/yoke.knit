# Holding the sleeve leaves two markers touching, which the counts take for one.
Cast on: co 20
Row 1: k5, pm front, k6, pm back, k6, pm band, k3
Row 2: p to end
Row 3: k to m, sm, hold to m on sleeve, k to end
Row 4: p to end
Row 5: (k to m, sm) x 3, k to end
