table trap trap
turntable empty empty
cup 1 red
lift 1 red
tap 1
lift 1 empty
reset
