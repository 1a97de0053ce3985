date,event,place,what,note
2026-11-16,reported,2B,stain,Kitchen ceiling
2026-11-16,reported,1A,backup,Same as in September
