ticket,date,time,mix,m3,parts
1041,2026-11-02,08:10,C30/37,8,Slab 1
1042,2026-11-02,08:55,C30/37,8,Slab 1
1043,2026-11-02,09:40,C30/37,8,Slab 1
1044,2026-11-02,10:30,C30/37,4.5,Stair 1
1107,2026-11-09,07:50,C40/50,6,Column 1
1108,2026-11-09,09:15,C40/50,6,Column 1;Column 2
1109,2026-11-09,11:00,C40/50,6,Column 3
1230,2026-12-21,08:00,C30/37,8,Slab 2
