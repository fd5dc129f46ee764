tick 0
             the audience                             the workings
══════════════════════════╤════════════  ══════════════════════════╤════════════
═════════════╤═════════════════════════  ═════════════╤═════════════════════════
             │            │                           │            │
            ╭┴╮          ╭┴╮                         ╭┴╮          ╭┴╮

               ___                                      ___
              /###\                                    /   \
▀▀▀▀▀▀▀▀▀▀▀▀▀▀▀▀▀▀▀▀▀▀▀▀▀▀▀▀▀▀▀▀▀▀▀▀▀▀▀  ▀▀▀▀▀▀▀▀▀▀▀▀▀▀▀===▀▀▀▀===▀▀▀▀▀▀▀▀▀▀▀▀▀▀
 ░░░░░░░░░░░░░░ 1 ░░░░ 2 ░░░░░░░░░░░░░
 ░░░░░░░░░░░░░░░░░░░░░░░░░░░░░░░░░░░░░    ╭─────────────( )────(R)────────────╮
 ░░░░░░░░░░░░░░░░░░░░░░░░░░░░░░░░░░░░░    ╰────────────────( )────────────────╯

tick 1
             the audience                             the workings
══════════════════════════╤════════════  ══════════════════════════╤════════════
═════════════╤═════════════════════════  ═════════════╤═════════════════════════
             │            │                           │            │
            ╭┴╮          ╭┴╮                         ╭┴╮          ╭┴╮

               ___                                      ___
              /###\                                    /   \
▀▀▀▀▀▀▀▀▀▀▀▀▀▀▀▀▀▀▀▀▀▀▀▀▀▀▀▀▀▀▀▀▀▀▀▀▀▀▀  ▀▀▀▀▀▀▀▀▀▀▀▀▀▀▀===▀▀▀▀===▀▀▀▀▀▀▀▀▀▀▀▀▀▀
 ░░░░░░░░░░░░░░ 1 ░░░░ 2 ░░░░░░░░░░░░░
 ░░░░░░░░░░░░░░░░░░░░░░░░░░░░░░░░░░░░░    ╭<<<<<<<<<<<<<(R)<<<<( )<<<<<<<<<<<<╮
 ░░░░░░░░░░░░░░░░░░░░░░░░░░░░░░░░░░░░░    ╰>>>>>>>>>>>>>>>>( )>>>>>>>>>>>>>>>>╯

tick 2
             the audience                             the workings
══════════════════════════╤════════════  ══════════════════════════╤════════════
═════════════╤═════════════════════════  ═════════════╤═════════════════════════
             │            │                           │            │
            ╭┴╮          ╭┴╮                         ╭┴╮          ╭┴╮

               ___                                      ___
              /###\                                    /   \
▀▀▀▀▀▀▀▀▀▀▀▀▀▀▀▀▀▀▀▀▀▀▀▀▀▀▀▀▀▀▀▀▀▀▀▀▀▀▀  ▀▀▀▀▀▀▀▀▀▀▀▀▀▀▀\ /▀▀▀▀===▀▀▀▀▀▀▀▀▀▀▀▀▀▀
 ░░░░░░░░░░░░░░ 1 ░░░░ 2 ░░░░░░░░░░░░░
 ░░░░░░░░░░░░░░░░░░░░░░░░░░░░░░░░░░░░░    ╭─────────────(R)────( )────────────╮
 ░░░░░░░░░░░░░░░░░░░░░░░░░░░░░░░░░░░░░    ╰────────────────( )────────────────╯

tick 3
             the audience                             the workings
══════════════════════════╤════════════  ══════════════════════════╤════════════
═════════════╤═════════════════════════  ═════════════╤═════════════════════════
             │            │                           │            │
            ╭┴╮          ╭┴╮                         ╭┴╮          ╭┴╮

               ___                                      ___
              /###\                                    / R \
▀▀▀▀▀▀▀▀▀▀▀▀▀▀▀▀▀▀▀▀▀▀▀▀▀▀▀▀▀▀▀▀▀▀▀▀▀▀▀  ▀▀▀▀▀▀▀▀▀▀▀▀▀▀▀| |▀▀▀▀===▀▀▀▀▀▀▀▀▀▀▀▀▀▀
 ░░░░░░░░░░░░░░ 1 ░░░░ 2 ░░░░░░░░░░░░░                   ↑
 ░░░░░░░░░░░░░░░░░░░░░░░░░░░░░░░░░░░░░    ╭─────────────( )────( )────────────╮
 ░░░░░░░░░░░░░░░░░░░░░░░░░░░░░░░░░░░░░    ╰────────────────( )────────────────╯

tick 4
             the audience                             the workings
══════════════════════════╤════════════  ══════════════════════════╤════════════
════════════════╤══════════════════════  ════════════════╤══════════════════════
                │         │                              │         │
                │        ╭┴╮                             │        ╭┴╮
               ╭┴╮                                      ╭┴╮
               ___                                      ___
              /###\                                    / R \
▀▀▀▀▀▀▀▀▀▀▀▀▀▀▀▀▀▀▀▀▀▀▀▀▀▀▀▀▀▀▀▀▀▀▀▀▀▀▀  ▀▀▀▀▀▀▀▀▀▀▀▀▀▀▀\_/▀▀▀▀===▀▀▀▀▀▀▀▀▀▀▀▀▀▀
 ░░░░░░░░░░░░░░ 1 ░░░░ 2 ░░░░░░░░░░░░░
 ░░░░░░░░░░░░░░░░░░░░░░░░░░░░░░░░░░░░░    ╭─────────────( )────( )────────────╮
 ░░░░░░░░░░░░░░░░░░░░░░░░░░░░░░░░░░░░░    ╰────────────────( )────────────────╯

tick 5 -- line 4: lift 1 red (after a wait of 3 ticks)
             the audience                             the workings
══════════════════════════╤════════════  ══════════════════════════╤════════════
════════════════╤══════════════════════  ════════════════╤══════════════════════
               ╭┴╮        │                             ╭┴╮        │
               ___       ╭┴╮                            ___       ╭┴╮
              /###\                                    /   \

                R                                        R
▀▀▀▀▀▀▀▀▀▀▀▀▀▀▀▀▀▀▀▀▀▀▀▀▀▀▀▀▀▀▀▀▀▀▀▀▀▀▀  ▀▀▀▀▀▀▀▀▀▀▀▀▀▀▀===▀▀▀▀===▀▀▀▀▀▀▀▀▀▀▀▀▀▀
 ░░░░░░░░░░░░░░ 1 ░░░░ 2 ░░░░░░░░░░░░░
 ░░░░░░░░░░░░░░░░░░░░░░░░░░░░░░░░░░░░░    ╭─────────────( )────( )────────────╮
 ░░░░░░░░░░░░░░░░░░░░░░░░░░░░░░░░░░░░░    ╰────────────────( )────────────────╯

tick 6 -- line 4: lift 1 red (after a wait of 3 ticks)
             the audience                             the workings
══════════════════════════╤════════════  ══════════════════════════╤════════════
════════════════╤══════════════════════  ════════════════╤══════════════════════
               ╭┴╮        │                             ╭┴╮        │
               ___       ╭┴╮                            ___       ╭┴╮
              /###\                                    /   \

                R                                        R
▀▀▀▀▀▀▀▀▀▀▀▀▀▀▀▀▀▀▀▀▀▀▀▀▀▀▀▀▀▀▀▀▀▀▀▀▀▀▀  ▀▀▀▀▀▀▀▀▀▀▀▀▀▀▀===▀▀▀▀===▀▀▀▀▀▀▀▀▀▀▀▀▀▀
 ░░░░░░░░░░░░░░ 1 ░░░░ 2 ░░░░░░░░░░░░░
 ░░░░░░░░░░░░░░░░░░░░░░░░░░░░░░░░░░░░░    ╭─────────────( )────( )────────────╮
 ░░░░░░░░░░░░░░░░░░░░░░░░░░░░░░░░░░░░░    ╰────────────────( )────────────────╯

tick 7 -- line 4: lift 1 red (after a wait of 3 ticks)
             the audience                             the workings
══════════════════════════╤════════════  ══════════════════════════╤════════════
════════════════╤══════════════════════  ════════════════╤══════════════════════
               ╭┴╮        │                             ╭┴╮        │
               ___       ╭┴╮                            ___       ╭┴╮
              /###\                                    /   \

                R                                        R
▀▀▀▀▀▀▀▀▀▀▀▀▀▀▀▀▀▀▀▀▀▀▀▀▀▀▀▀▀▀▀▀▀▀▀▀▀▀▀  ▀▀▀▀▀▀▀▀▀▀▀▀▀▀▀===▀▀▀▀===▀▀▀▀▀▀▀▀▀▀▀▀▀▀
 ░░░░░░░░░░░░░░ 1 ░░░░ 2 ░░░░░░░░░░░░░
 ░░░░░░░░░░░░░░░░░░░░░░░░░░░░░░░░░░░░░    ╭─────────────( )────( )────────────╮
 ░░░░░░░░░░░░░░░░░░░░░░░░░░░░░░░░░░░░░    ╰────────────────( )────────────────╯

tick 8 -- line 4: lift 1 red (after a wait of 3 ticks)
             the audience                             the workings
══════════════════════════╤════════════  ══════════════════════════╤════════════
════════════════╤══════════════════════  ════════════════╤══════════════════════
                │         │                              │         │
                │        ╭┴╮                             │        ╭┴╮
               ╭┴╮                                      ╭┴╮
               ___                                      ___
              /###\                                    / R \
▀▀▀▀▀▀▀▀▀▀▀▀▀▀▀▀▀▀▀▀▀▀▀▀▀▀▀▀▀▀▀▀▀▀▀▀▀▀▀  ▀▀▀▀▀▀▀▀▀▀▀▀▀▀▀===▀▀▀▀===▀▀▀▀▀▀▀▀▀▀▀▀▀▀
 ░░░░░░░░░░░░░░ 1 ░░░░ 2 ░░░░░░░░░░░░░
 ░░░░░░░░░░░░░░░░░░░░░░░░░░░░░░░░░░░░░    ╭─────────────( )────( )────────────╮
 ░░░░░░░░░░░░░░░░░░░░░░░░░░░░░░░░░░░░░    ╰────────────────( )────────────────╯

tick 9 -- line 4: lift 1 red (after a wait of 3 ticks)
             the audience                             the workings
══════════════════════════╤════════════  ══════════════════════════╤════════════
═════════════╤═════════════════════════  ═════════════╤═════════════════════════
             │            │                           │            │
            ╭┴╮          ╭┴╮                         ╭┴╮          ╭┴╮

               ___                                      ___
              /###\                                    / R \
▀▀▀▀▀▀▀▀▀▀▀▀▀▀▀▀▀▀▀▀▀▀▀▀▀▀▀▀▀▀▀▀▀▀▀▀▀▀▀  ▀▀▀▀▀▀▀▀▀▀▀▀▀▀▀===▀▀▀▀===▀▀▀▀▀▀▀▀▀▀▀▀▀▀
 ░░░░░░░░░░░░░░ 1 ░░░░ 2 ░░░░░░░░░░░░░
 ░░░░░░░░░░░░░░░░░░░░░░░░░░░░░░░░░░░░░    ╭─────────────( )────( )────────────╮
 ░░░░░░░░░░░░░░░░░░░░░░░░░░░░░░░░░░░░░    ╰────────────────( )────────────────╯

1 gesture in 9 ticks.
Hidden moves run in 4 of them, and hold up the arms for 3.
The search explored 3 states, and at most 3 for one gesture.
