table trap solid
turntable red empty
cup 1 empty
lift 1 red
slide 1 2
slide 2 1
reset
lift 1 empty
