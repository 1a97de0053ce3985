date,event,place,what,note
2026-06-02,reported,2A,stain,Brown ring on the kitchen ceiling
2026-06-09,reported,2A,damp,Called again
2026-06-16,fixed,2A,stain,Repainted
2026-07-07,reported,4C,other,Broken lock
2026-08-24,reported,2C,peeling-paint,Kitchen ceiling
2026-08-31,fixed,2C,peeling-paint,Scraped and repainted
