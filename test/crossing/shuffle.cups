table trap solid trap
turntable empty empty empty
cup 1 red red red
cup 2 empty
cup 3 empty
lift 1 red red red
swap 1 2
swap 2 3
lift 3 red red red
