tick 0
             the audience                             the workings
═════════════════════════════╤═════════  ═════════════════════════════╤═════════
═════════╤═════════════════════════════  ═════════╤═════════════════════════════
         │                   │                    │                   │
        ╭┴╮                 ╭┴╮                  ╭┴╮                 ╭┴╮

           ___           ___                        ___           ___
          /RB \         /###\                      /RB \         / G \
▀▀▀▀▀▀▀▀▀▀▀▀▀▀▀▀▀▀▀▀▀▀▀▀▀▀▀▀▀▀▀▀▀▀▀▀▀▀▀  ▀▀▀▀▀▀▀▀▀▀▀===▀▀▀▀▀▀▀▀▀▀▀===▀▀▀▀▀▀▀▀▀▀▀
 ░░░░░░░░░░ 1 ░░░░ 2 ░░░░ 3 ░░░░░░░░░░
 ░░░░░░░░░░░░░░░░░░░░░░░░░░░░░░░░░░░░░    ╭─────────( )────( )────( )─────────╮
 ░░░░░░░░░░░░░░░░░░░░░░░░░░░░░░░░░░░░░    ╰───────────────────────────────────╯

tick 1
             the audience                             the workings
═════════════════════════════╤═════════  ═════════════════════════════╤═════════
════════════╤══════════════════════════  ════════════╤══════════════════════════
            │                │                       │                │
            │               ╭┴╮                      │               ╭┴╮
           ╭┴╮                                      ╭┴╮
           ___           ___                        ___           ___
          /RB \         /###\                      /RB \         / G \
▀▀▀▀▀▀▀▀▀▀▀▀▀▀▀▀▀▀▀▀▀▀▀▀▀▀▀▀▀▀▀▀▀▀▀▀▀▀▀  ▀▀▀▀▀▀▀▀▀▀▀===▀▀▀▀▀▀▀▀▀▀▀===▀▀▀▀▀▀▀▀▀▀▀
 ░░░░░░░░░░ 1 ░░░░ 2 ░░░░ 3 ░░░░░░░░░░
 ░░░░░░░░░░░░░░░░░░░░░░░░░░░░░░░░░░░░░    ╭─────────( )────( )────( )─────────╮
 ░░░░░░░░░░░░░░░░░░░░░░░░░░░░░░░░░░░░░    ╰───────────────────────────────────╯

tick 2 -- line 5: slide 1 2
             the audience                             the workings
═════════════════════════════╤═════════  ═════════════════════════════╤═════════
═════════╤═════════════════════════════  ═════════╤═════════════════════════════
         │                   │                    │                   │
         │                  ╭┴╮                   │                  ╭┴╮
         │                                        │
        ╭┴╮              ___                     ╭┴╮              ___
        ___             /###\                    ___             / G \
▀▀▀▀▀▀▀/RB \▀▀▀▀▀▀▀▀▀▀▀▀▀▀▀▀▀▀▀▀▀▀▀▀▀▀▀  ▀▀▀▀▀▀▀/RB \==▀▀▀▀▀▀▀▀▀▀▀===▀▀▀▀▀▀▀▀▀▀▀
 ░░░░░░░░░░ 1 ░░░░ 2 ░░░░ 3 ░░░░░░░░░░
 ░░░░░░░░░░░░░░░░░░░░░░░░░░░░░░░░░░░░░    ╭─────────( )────( )────( )─────────╮
 ░░░░░░░░░░░░░░░░░░░░░░░░░░░░░░░░░░░░░    ╰───────────────────────────────────╯

tick 3 -- line 5: slide 1 2
             the audience                             the workings
═════════════════════════════╤═════════  ═════════════════════════════╤═════════
════════════════╤══════════════════════  ════════════════╤══════════════════════
                │            │                           │            │
                │           ╭┴╮                          │           ╭┴╮
                │                                        │
               ╭┴╮       ___                            ╭┴╮       ___
               ___      /###\                           ___      / G \
▀▀▀▀▀▀▀▀▀▀▀▀▀▀/RB \▀▀▀▀▀▀▀▀▀▀▀▀▀▀▀▀▀▀▀▀  ▀▀▀▀▀▀▀▀▀▀▀===/RB \▀▀▀▀▀▀===▀▀▀▀▀▀▀▀▀▀▀
 ░░░░░░░░░░ 1 ░░░░ 2 ░░░░ 3 ░░░░░░░░░░
 ░░░░░░░░░░░░░░░░░░░░░░░░░░░░░░░░░░░░░    ╭─────────( )────( )────( )─────────╮
 ░░░░░░░░░░░░░░░░░░░░░░░░░░░░░░░░░░░░░    ╰───────────────────────────────────╯

tick 4 -- line 5: slide 1 2
             the audience                             the workings
═════════════════════════════╤═════════  ═════════════════════════════╤═════════
═══════════════════╤═══════════════════  ═══════════════════╤═══════════════════
                   │         │                              │         │
                   │        ╭┴╮                             │        ╭┴╮
                  ╭┴╮                                      ╭┴╮
                  ___    ___                               ___    ___
                 /RB \  /###\                             /RB \  / G \
▀▀▀▀▀▀▀▀▀▀▀▀▀▀▀▀▀▀▀▀▀▀▀▀▀▀▀▀▀▀▀▀▀▀▀▀▀▀▀  ▀▀▀▀▀▀▀▀▀▀▀===▀▀▀▀▀▀▀▀▀▀▀===▀▀▀▀▀▀▀▀▀▀▀
 ░░░░░░░░░░ 1 ░░░░ 2 ░░░░ 3 ░░░░░░░░░░
 ░░░░░░░░░░░░░░░░░░░░░░░░░░░░░░░░░░░░░    ╭─────────( )────( )────( )─────────╮
 ░░░░░░░░░░░░░░░░░░░░░░░░░░░░░░░░░░░░░    ╰───────────────────────────────────╯

tick 5 -- line 6: lift 2 red blue
             the audience                             the workings
═════════════════════════════╤═════════  ═════════════════════════════╤═════════
═══════════════════╤═══════════════════  ═══════════════════╤═══════════════════
                  ╭┴╮        │                             ╭┴╮        │
                  ___       ╭┴╮                            ___       ╭┴╮
                 /   \                                    /   \
                         ___                                      ___
                  RB    /###\                              RB    / G \
▀▀▀▀▀▀▀▀▀▀▀▀▀▀▀▀▀▀▀▀▀▀▀▀▀▀▀▀▀▀▀▀▀▀▀▀▀▀▀  ▀▀▀▀▀▀▀▀▀▀▀===▀▀▀▀▀▀▀▀▀▀▀===▀▀▀▀▀▀▀▀▀▀▀
 ░░░░░░░░░░ 1 ░░░░ 2 ░░░░ 3 ░░░░░░░░░░
 ░░░░░░░░░░░░░░░░░░░░░░░░░░░░░░░░░░░░░    ╭─────────( )────( )────( )─────────╮
 ░░░░░░░░░░░░░░░░░░░░░░░░░░░░░░░░░░░░░    ╰───────────────────────────────────╯

tick 6 -- line 6: lift 2 red blue
             the audience                             the workings
═════════════════════════════╤═════════  ═════════════════════════════╤═════════
═══════════════════╤═══════════════════  ═══════════════════╤═══════════════════
                  ╭┴╮        │                             ╭┴╮        │
                  ___       ╭┴╮                            ___       ╭┴╮
                 /   \                                    /   \
                         ___                                      ___
                  RB    /###\                              RB    / G \
▀▀▀▀▀▀▀▀▀▀▀▀▀▀▀▀▀▀▀▀▀▀▀▀▀▀▀▀▀▀▀▀▀▀▀▀▀▀▀  ▀▀▀▀▀▀▀▀▀▀▀===▀▀▀▀▀▀▀▀▀▀▀===▀▀▀▀▀▀▀▀▀▀▀
 ░░░░░░░░░░ 1 ░░░░ 2 ░░░░ 3 ░░░░░░░░░░
 ░░░░░░░░░░░░░░░░░░░░░░░░░░░░░░░░░░░░░    ╭─────────( )────( )────( )─────────╮
 ░░░░░░░░░░░░░░░░░░░░░░░░░░░░░░░░░░░░░    ╰───────────────────────────────────╯

tick 7 -- line 6: lift 2 red blue
             the audience                             the workings
═════════════════════════════╤═════════  ═════════════════════════════╤═════════
═══════════════════╤═══════════════════  ═══════════════════╤═══════════════════
                  ╭┴╮        │                             ╭┴╮        │
                  ___       ╭┴╮                            ___       ╭┴╮
                 /   \                                    /   \
                         ___                                      ___
                  RB    /###\                              RB    / G \
▀▀▀▀▀▀▀▀▀▀▀▀▀▀▀▀▀▀▀▀▀▀▀▀▀▀▀▀▀▀▀▀▀▀▀▀▀▀▀  ▀▀▀▀▀▀▀▀▀▀▀===▀▀▀▀▀▀▀▀▀▀▀===▀▀▀▀▀▀▀▀▀▀▀
 ░░░░░░░░░░ 1 ░░░░ 2 ░░░░ 3 ░░░░░░░░░░
 ░░░░░░░░░░░░░░░░░░░░░░░░░░░░░░░░░░░░░    ╭─────────( )────( )────( )─────────╮
 ░░░░░░░░░░░░░░░░░░░░░░░░░░░░░░░░░░░░░    ╰───────────────────────────────────╯

tick 8 -- line 6: lift 2 red blue
             the audience                             the workings
═════════════════════════════╤═════════  ═════════════════════════════╤═════════
═══════════════════╤═══════════════════  ═══════════════════╤═══════════════════
                   │         │                              │         │
                   │        ╭┴╮                             │        ╭┴╮
                  ╭┴╮                                      ╭┴╮
                  ___    ___                               ___    ___
                 /RB \  /###\                             /RB \  / G \
▀▀▀▀▀▀▀▀▀▀▀▀▀▀▀▀▀▀▀▀▀▀▀▀▀▀▀▀▀▀▀▀▀▀▀▀▀▀▀  ▀▀▀▀▀▀▀▀▀▀▀===▀▀▀▀▀▀▀▀▀▀▀===▀▀▀▀▀▀▀▀▀▀▀
 ░░░░░░░░░░ 1 ░░░░ 2 ░░░░ 3 ░░░░░░░░░░
 ░░░░░░░░░░░░░░░░░░░░░░░░░░░░░░░░░░░░░    ╭─────────( )────( )────( )─────────╮
 ░░░░░░░░░░░░░░░░░░░░░░░░░░░░░░░░░░░░░    ╰───────────────────────────────────╯

tick 9 -- line 6: lift 2 red blue
             the audience                             the workings
═════════════════════════════╤═════════  ═════════════════════════════╤═════════
════════════════╤══════════════════════  ════════════════╤══════════════════════
                │            │                           │            │
               ╭┴╮          ╭┴╮                         ╭┴╮          ╭┴╮

                  ___    ___                               ___    ___
                 /RB \  /###\                             /RB \  / G \
▀▀▀▀▀▀▀▀▀▀▀▀▀▀▀▀▀▀▀▀▀▀▀▀▀▀▀▀▀▀▀▀▀▀▀▀▀▀▀  ▀▀▀▀▀▀▀▀▀▀▀===▀▀▀▀▀▀▀▀▀▀▀===▀▀▀▀▀▀▀▀▀▀▀
 ░░░░░░░░░░ 1 ░░░░ 2 ░░░░ 3 ░░░░░░░░░░
 ░░░░░░░░░░░░░░░░░░░░░░░░░░░░░░░░░░░░░    ╭─────────( )────( )────( )─────────╮
 ░░░░░░░░░░░░░░░░░░░░░░░░░░░░░░░░░░░░░    ╰───────────────────────────────────╯

2 gestures in 9 ticks.
Hidden moves run in 0 of them, and hold up the arms for 0.
The search explored 0 states, and at most 0 for one gesture.
