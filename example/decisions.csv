ref,part,date,tickets,action,samples,lowest
NCR-7,Column 3,2026-11-09,1109,removed,,
NCR-8,Column 1,2026-11-09,1107;1108,accepted,S2,43
NCR-9,Column 2,2026-11-09,1108,accepted,S2,44
