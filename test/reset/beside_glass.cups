table trap solid solid trap
turntable red blue empty empty
cup 2 empty
cup 4 glass green
slide 2 1
lift 1 blue
slide 1 2
tap 4
reset
