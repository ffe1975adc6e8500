# Notes

## Open questions about the spec
None.

## Rules that must always hold
1. I can make every figure with the props and the keys that I'm given, whatever I've done so far.
2. Only the shadow decides whether I've won. If it's close enough, it doesn't matter which prop went where, or how big my terminal is.
3. A big blob that smothers the figure never wins, since no more than a tenth of the figure's area may spill. Nor does a shadow win if it leaves more than a tenth of the figure uncovered, or if any part of the figure or the shadow is more than two steps, across or up, from the other. Any shadow within those limits wins, even if I've hidden a prop and made up for it with the others.
4. A shadow is the one that the real solid would cast from there, and it swells as the prop nears the lamp.
5. A round shadow looks round on my terminal, and the colors tell me truly what's uncovered and what spills.
6. When I ask for help, one prop is placed and the others stay where I put them. If I keep asking, I win.
7. Nothing hurries me. Until I've won, nothing changes unless I press a key.
8. In any window that the game plays in, every part of a figure shows: if one prop is left out while the others are on their marks, I can see something uncovered.
9. Making the window smaller or larger never changes my game, and nor does a key that I press while I can't see the game.
10. Caps Lock makes no difference to what a key does.
11. Taking steps back gives me exactly the arrangements that I had, doing them again returns me exactly, and neither touches another figure or passes off a helped win as all my own work.
12. Quitting and coming back makes no difference: every key, u and y included, then does just what it would have done had I stayed.
13. My saved game is never left half written, and a file that the game couldn't open is never overwritten.
14. While any prop is close to no mark, help never moves one that I've brought close and that has its mark to itself, nor puts a twin on that mark.
15. Ctrl-Z gives me my shell back, and `fg` my game, whether it's kept, not kept or failing to save, except at the small window's notice.
16. A save never replaces a different saved game that was put in my file before that save began.
17. When I quit, I'm told of a failed save only if the last try failed, in one line that names the file at fault.

## Other rules
- A character cell is taken to be twice as tall as it's wide.
- The notice in a small window is "Make the window at least 72 by 22. It's 50 by 16 now. q quits.", with the present size. It wraps between words, and whatever still doesn't fit is cut off.
- While the notice shows, only q and Ctrl-C work. Any other key is dropped, even Ctrl-Z. A curtain call waits, and then goes on from where it was.
- A terminal that reports no size is taken to be 80 by 24.
- A pixel shows what's at its center, and at 80 by 24 it's one step wide. So a sliver that's thinner than that may not show, though the meter counts it. An edge-on prop that's that thin may show no shadow at all.
- A held key may lag in a window larger than 320 by 80.
- While too much is uncovered, the advice is to cover the figure. After that it speaks of too much spill, then of a bare part, and then of one that sticks out.
- The props start apart. At the start of a figure, I can see each prop's shadow on its own: every prop casts some shadow on the screen, and no point of it is shaded by two.
- A prop that's brought nearer heads straight for the lamp, so its shadow swells where it is, by about a tenth at each of eight steps.
- A prop's center can't leave the beam. Any shadow that falls beyond the screen's edge isn't seen, and isn't judged.
- A win is noticed at once, even partway through a stride, and the props then stay put until r, u or y moves them.
- The curtain call takes its time. The backstage view stays for 0.8 seconds after a win, so that I see the move that won, and the call ends 7 seconds after the win.
- Props pass through each other, so no move and no help is ever blocked by another prop.
- Help may be asked for again and again, and places one prop each time.
- The helping hands that the curtain call gives are all my requests since I pressed the last r that stands, or else since the beginning, including those that I took back. y isn't a request, and an r that y does again still counts from when it was pressed.
- Help takes the first prop that isn't in place, going round from the selected one, puts it exactly on the nearest free mark, and selects it. Twins, which have the same shape and size, may take each other's marks.
- A prop is close to a mark of its own shape and size if no part of its shadow, or of the one that it would cast there, is more than two steps, across or up, from the other, measured as for a win. It's exactly on the mark if the two shadows are the same.
- A close prop is in place, and its mark isn't free. Of twins that are close to one mark, only one is in place: one that's exactly on it, and if that doesn't decide, the one that help would come to last.
- If every prop is in place but the shadow doesn't win, help takes the first that isn't exactly on its mark, going round from the selected one, and puts it exactly on that same mark.
- Any figure can be played at any time, and keeps its arrangement while another is on the stage. Coming back to one that's been made replays its curtain call, and restarting it gives up its star.
- Enter skips the figures that have been made, until they all have.
- A step is one move, stride, request for help or r that changes a pose or the count of helping hands. Selecting a prop or a figure isn't one. An r that isn't a step still selects the first prop.
- u restores the props and the selection from just before a step, and y those from just after it. With no such step, they do nothing.
- Each figure keeps its own last 500 steps. A new step discards those that could be redone.
- Taking back the winning step gives up the star, and returns me backstage. Regaining a win, by y or by taking back an r, restores the star and starts the curtain call afresh.
- Kept are which figure is on the stage, and each figure's arrangement, selection, helping hands and steps, both ways. Stars come from the shadows alone. If the figure on the stage is made, its curtain call replays.
- Each change is saved within a second, without slowing the keys, and also before Ctrl-Z suspends the game and when it ends by q, Ctrl-C, SIGTERM or closing the terminal, even at the notice. Nothing is saved while nothing changes, so a new game has no file until its first change.
- A kill or a power cut leaves a whole game that I really had, and never stops the next one from starting.
- A file that's unreadable, damaged, not a saved game or in use, or whose folder is missing, gets one line that names it and says which, and exit 1, before the screen is taken over. Games on different files don't hinder each other. A symbolic link counts as the file that it leads to, and the `.in-use` file is beside that one.
- A folder that can't be written doesn't stop the game from starting. Its saves just fail, and the line names the saved file, whatever has the `.in-use` name.
- An `.in-use` file serves if I can read it or write it. In a folder such as /tmp, one that's a stranger's or has a second name has to be readable.
- A save also fails if the file has meanwhile become one that the game would refuse to open, or holds a saved game other than the one that this game last read or wrote, and leaves it alone. Only the contents count, and a file that has gone is written again. A save that a failing disk cut short may have reached the file, so its game counts as written too.
- After a save fails, "Not saved" shows beside the meters or the curtain call's credit, or below the notice if there's room, until one succeeds. The next try is at the next change, or at the end. If that last one fails, a line says so once the terminal is back, and q exits with 1.
- Giving both --save and --no-save, or neither when HOME is unset or empty, exits with 2.
- Ctrl-C exits with 130, and having no terminal exits with 1.
