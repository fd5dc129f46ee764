tick 11 -- line 9: lift 1 empty
             the audience                             the workings
══════════════════════════╤════════════  ══════════════════════════╤════════════
════════════════╤══════════════════════  ════════════════╤══════════════════════
               ╭┴╮        │                             ╭┴╮        │
               ___       ╭┴╮                            ___       ╭┴╮
              /###\                                    /   \
                      ___                                      ___
                     /###\                                    / R \
▀▀▀▀▀▀▀▀▀▀▀▀▀▀▀▀▀▀▀▀▀▀▀▀▀▀▀▀▀▀▀▀▀▀▀▀▀▀▀  ▀▀▀▀▀▀▀▀▀▀▀▀▀▀▀===▀▀▀▀| |▀▀▀▀▀▀▀▀▀▀▀▀▀▀
 ░░░░░░░░░░░░░░ 1 ░░░░ 2 ░░░░░░░░░░░░░                          ↑
 ░░░░░░░░░░░░░░░░░░░░░░░░░░░░░░░░░░░░░    ╭─────────────( )────( )────────────╮
 ░░░░░░░░░░░░░░░░░░░░░░░░░░░░░░░░░░░░░    ╰────────────────( )────────────────╯
