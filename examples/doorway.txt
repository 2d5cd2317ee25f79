# A wall with a low door under a stone lintel. All sizes are in millimeters.
length 2680
courses 300 300 215
joint 8 12
stagger 100
kerf 4
opening 890 1790 1 2 150   # from 890 to 1790 in courses 1 and 2, with bearings of 150

stone 590 300 4
stone 290 300 4
stone 440 215 4
stone 290 215 2
stone 1300 215             # long enough for the lintel
