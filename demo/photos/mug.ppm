P3
# A red mug on a white backdrop, which can take all of the brightening
4 3
255
255 255 255   170  60  50   150  50  40   255 255 255
255 255 255   160  55  45   130  40  35   110  35  30
255 255 255   140  45  40   110  35  30   255 255 255
