# A red ball leaves one cup, and turns up under the other.
table trap trap
turntable empty empty empty
cup 1 red
cup 2 empty

lift 1 red
tap 1
lift 1 empty
lift 2 red
