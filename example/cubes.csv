sample,cube,ticket,date,mix,age,strength
S1,a,1042,2026-11-02,C30/37,28,41.5
S1,b,1042,2026-11-02,C30/37,28,42.5
S2,a,110?,2026-11-09,C40/50,28,43
S2,b,110?,2026-11-09,C40/50,28,44.5
S3,a,1230,2026-12-2?,,7,39
S3,b,1230,2026-12-2?,,28,
S3,c,1230,2026-12-2?,,28,
