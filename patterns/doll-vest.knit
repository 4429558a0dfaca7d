# The front of a doll's vest, with short rows at the hem and the neck stitches held for a band.
Cast on: co 22
Row 1 (RS): (k2, p2) to last 2, k2
Row 2: p7, pm a, p8, pm b, p7
Row 3: k to last 3, turn
Row 4: sl1, p to last 3, turn
Row 5: sl1, k to m, sm, (yo, k2tog) to m, sm, k to end
Row 6: p to end
Row 7: k to m, m1, sm, (ssk, yo) to m, sm, m1, k to end
Row 8: (p to m, rm) x 2, p to end
Row 9: bo 2, k to end
Row 10: bo 2, p to end
Row 11: k5, k2tog, hold 6 on neck, hold to end on shoulder
Row 12: bo to end
Row 13: rejoin shoulder, ssk, k5
Row 14: bo to end
