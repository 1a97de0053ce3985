date,event,place,what,note
2026-09-14,reported,3A,gurgling,
2026-09-21,reported,2A,slow-drain,Bathtub
2026-09-28,reported,1A,backup,
2026-09-30,repaired,stack-a,blockage,Rodded from the cleanout
2026-10-12,reported,4B,condensation,
2026-11-02,reported,3B,stale-air,Bathroom never dries
