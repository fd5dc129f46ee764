table trap trap trap
turntable red blue empty
cup 1 green
cup 2 empty
lift 1 red and 2 blue
