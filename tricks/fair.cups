# The full routine for a trade fair. Spots 2 and 4 are solid wood, which a visitor may knock on.
table trap solid trap solid trap
turntable blue green yellow empty empty empty empty empty
cup 1 red
cup 3 red
cup 5 red

# There's a ball under each cup.
lift 1 red
lift 3 red
lift 5 red

# The outer two vanish, and gather in the middle.
tap 1
tap 5
lift 1 empty and 5 empty
lift 3 red red red

# Follow the cup! It stops on solid wood, and all three have gone.
swap 3 5
tap 1
tap 3
tap 5
slide 5 4
lift 4 empty

# The finale, in colors that nobody has seen yet.
swap 1 4
lift 4 blue
lift 3 green
lift 1 yellow

# And the red balls come home.
tap 4
swap 1 4
tap 4
lift 3 red red red

# Ready for the next visitors.
slide 4 5
reset
