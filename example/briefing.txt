Briefing for 2026-11-16

OPEN CASES
  Suspected: blocked drain stack-a (4 problems, 355 points)
    Opened 2026-09-28, and reopened 2026-11-16 when a repair didn't last
    Inspect 1A first: the lowest affected, so nearest the blockage
      points  where  what        seen        last job
          83  3A     gurgling    2026-09-14  stack-a repaired 2026-09-30
          85  2A     slow-drain  2026-09-21  stack-a repaired 2026-09-30
          87  1A     backup      2026-09-28  stack-a repaired 2026-09-30
         100  1A     backup      2026-11-16

  Suspected: leaking supply pipe branch-3 (3 problems, 234 points)
    Opened 2026-11-16
    Inspect 3B first: it's over 2B, which has the highest water damage
      points  where  what           seen                      last job
          57  2A     stain, damp    2026-06-02 to 2026-06-09  stain fixed 2026-06-16
          77  2C     peeling-paint  2026-08-24                peeling-paint fixed 2026-08-31
         100  2B     stain          2026-11-16

REPAIRS THAT DIDN'T LAST
  2026-11-16  1A  backup, 47 days after blocked drain stack-a was repaired

WATCHING
  blocked vent bath-duct (2 problems, 188 points) in 3B, 4B

CLOSED CASES
  2026-09-30  blocked drain stack-a: repaired, but open again
