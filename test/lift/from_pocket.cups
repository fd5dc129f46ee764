table trap trap
turntable empty red empty
cup 1 empty
lift 1 red
