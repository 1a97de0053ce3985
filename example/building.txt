# Alder House. Each apartment is directly above the one in the same column on the next floor down.
floor 4:  4A 4B 4C
floor 3:  3A 3B 3C
floor 2:  2A 2B 2C
floor 1:  1A -  1C

drain  stack-a:     4A 3A 2A 1A
drain  stack-c:     4B 4C 3B 3C 2B 2C 1C
supply riser:       4A 3A 2A 1A 1C
supply branch-3:    3A 3B 3C
vent   bath-duct:   4B 3B 2B
roof   roof-west:   4A 4B
roof   roof-east:   4C
