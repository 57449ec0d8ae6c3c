tail,joined,left
N101FA,,
N102FA,,
N103FA,,2026-09-30
N104FA,,
N105FA,,
N106FA,2026-10-15,
