table trap trap
turntable empty blue empty empty
cup 1 empty
lift 1 blue
lift 1 empty
reset
