# Notes

## Open questions about the spec
None.

## Rules that must always hold
1. I can make every figure with the props and the keys that I'm given, whatever I've done so far.
2. Only the shadow decides whether I've won, and not which prop went where, or how big my terminal is. A shadow wins just when no more than a tenth of the figure is uncovered, no more than a tenth of the figure's area spills, and no part of either is more than two steps, across or up, from the other. So a big blob never wins, and a hidden prop that I've made up for doesn't stop a win.
3. A shadow is the one that the real solid would cast from there, and it swells as the prop nears the lamp.
4. In any window that the game plays in, the screen is true. A round shadow looks round, the colors tell me what's uncovered and what spills, and if one prop is left out while the others are on their marks, I can see something uncovered.
5. When I ask for help, one prop is placed and the others stay where I put them, and if I keep asking, I win. While any prop is close to no mark, help never moves one that I've brought close and that has its mark to itself, nor puts a twin on that mark.
6. Nothing hurries me. Until I've won, nothing changes unless I press a key.
7. Making the window smaller or larger never changes my game, and nor does a key that I press while I can't see the game.
8. Caps Lock makes no difference to what a key does.
9. Taking steps back gives me exactly the arrangements that I had, doing them again returns me exactly, and neither touches another figure or passes off a helped win as all my own work.
10. Quitting and coming back makes no difference: every key, u and y included, then does just what it would have done had I stayed.
11. A save never harms what's in my file. Even a kill or a power cut leaves a whole game that I really had, and doesn't stop the next one from starting. A file that the game couldn't open is never overwritten, and nor is a different saved game that was put there before the save began.
12. Ctrl-Z gives me my shell back, and `fg` my game, whether it's kept, not kept or failing to save, except at the small window's notice.
13. When I quit, I'm told of a failed save only if the last try failed, in one line that names the file at fault.

README.md gives one limit to each of the last two.

## Other rules

### The window
- A character cell is taken to be twice as tall as it's wide, and a terminal that reports no size is taken to be 80 by 24.
- The notice in a small window is "Make the window at least 72 by 22. It's 50 by 16 now. q quits.", with the present size. It wraps between words, and whatever still doesn't fit is cut off.
- While the notice shows, only q and Ctrl-C work. A curtain call waits, and then goes on from where it was.
- A pixel shows what's at its center, and at 80 by 24 it's one step wide. So a sliver that's thinner than that may not show, even if it's the whole shadow of an edge-on prop, though the meter counts it.
- A held key may lag in a window larger than 320 by 80.
- Ctrl-C exits with 130, and having no terminal exits with 1.

### Playing
- While too much is uncovered, the advice is to cover the figure. After that it speaks of too much spill, then of a bare part, and then of one that sticks out.
- A prop that's brought nearer heads straight for the lamp, so its shadow swells where it is, by about a tenth at each of eight steps.
- A prop's center can't leave the beam. Any shadow that falls beyond the screen's edge isn't seen, and isn't judged.
- Props pass through each other, so no move and no help is ever blocked by another prop.
- r selects the first prop, even when it isn't a step.
- A win is noticed at once, even partway through a stride. The backstage view stays for 0.8 seconds, so that I see the move that won, and the curtain call ends 7 seconds after the win.
- A figure has its star just while its shadow wins. Restarting it or taking back the winning step gives up the star, and returns me backstage.
- The curtain call starts afresh whenever I come back to a win: by y, by taking back an r, by going to a figure that's been made, or by opening a game with one on the stage.
- The helping hands that the curtain call gives are my requests since I pressed the last r that stands, or else since the beginning. y isn't a request, and an r that y does again still counts from when it was pressed.

### Saving
- A change is also saved when the game ends by q, Ctrl-C, SIGTERM or closing the terminal, even at the notice, and before Ctrl-Z suspends it. Nothing is saved while nothing changes, so a new game has no file until its first change.
- A file that's refused gets its one line before the screen is taken over. Games on different files don't hinder each other.
- A folder that can't be written doesn't stop the game from starting. Its saves just fail, and the line names the saved file, whatever has the `.in-use` name.
- The `.in-use` file is beside the file that a link leads to, and serves if I can read it or write it. In a folder such as /tmp, one that's a stranger's or has a second name has to be readable.
- A save fails if the file has meanwhile become one that the game would refuse to open.
- Only its contents tell whether the file holds a different game, and a file that has gone is written again. A save that a failing disk cut short may have reached the file, so its game counts as written too.
- "Not saved" shows beside the meters or the curtain call's credit, or below the notice if there's room, until a save succeeds. The line about a last save that failed comes once the terminal is back.
