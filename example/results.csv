tail,date,hours,result
N103FA,2026-06-02,40112,finding
N101FA,2026-06-04,29650,clean
N102FA,2026-06-05,26980,clean
N104FA,2026-06-05,17900,clean
N105FA,2026-06-08,10410,clean
N103FA,2026-06-09,40112,clean
N102FA,2026-12-14,28530,clean
