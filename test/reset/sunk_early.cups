table trap solid
turntable red empty
cup 2 empty
slide 2 1
lift 1 red
slide 1 2
slide 2 1
tap 1
slide 1 2
reset
