sample,cube,ticket,date,mix,age,strength
S1,b,1042,2026-11-02,C30/37,28,42.5
S2,a,110?,2026-11-09,C40/50,28,43
S2,b,110?,2026-11-09,C40/50,29,44.5
