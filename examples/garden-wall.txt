# A low garden wall. All sizes are in millimeters.
length 1500
courses 200 150 200   # the height of each course, from the bottom up
joint 8 12            # the thinnest and the thickest
stagger 100           # from the edge of a joint to the edge of the nearest one below
kerf 4                # what a saw cut wastes
shortest 100          # optional: the shortest piece worth cutting

#     length height count
stone 600    200    2
stone 440    200    3
stone 280    200    2
stone 520    150    3
stone 300    150
