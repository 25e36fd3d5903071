# Monday
move duct   8000 -900 2540     8600 5000 2960
move tray      0  890 2400    12000 1190 2460

# Tuesday
move beam-1    0  220 3000    40000  520 3600
