P3
# A pale plate on a gray table, whose rim would burn out
4 3
255
120 120 120   225 225 220   220 220 215   120 120 120
215 215 210   190 190 185   185 185 180   200 200 195
120 120 120   195 195 190   190 190 185   120 120 120
