# Lengths are in millimeters.
#    name     trade        lowest corner     highest corner     clearance
part beam-1   steel           0    0 3000    40000  300 3600      0
part bolt-1   steel        1000  140 2960     1020  160 3040      0
part hanger   fixings       990  100 2500     1030  200 2970      0
part duct     air          8000 -900 2700     8600 5000 3120     25
part main     water           0  700 2400    12000  800 2500     50
part tray     power           0  920 2400    12000 1220 2460    150
part drain    water       20000  500    0    20110  610 3600     10

join bolt-1 beam-1
join bolt-1 hanger
