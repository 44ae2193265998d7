sample,cube,ticket,date,mix,age,strength
S1,a,1042,2026-11-02,C30/37,28,41.5
S1,b,1042,2026-11-02,C30/37,28,42.5
S2,a,110?,2026-11-09,C40/50,28,
S2,b,110?,2026-11-09,C40/50,28,
