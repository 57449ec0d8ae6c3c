tail,hours
N101FA,31240.5
N102FA,28710
N104FA,19455.25
N105FA,12030
N106FA,640
