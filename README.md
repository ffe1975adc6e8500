# Shadow Theater
Shadow Theater is a puzzle for the terminal. You slide and turn solid props between a lamp and a screen until their shadow becomes a cottage, a fish, a cat, a rabbit, a teapot and a sailing ship. Take as long as you like. Each figure that you make gets a curtain call.

To build it and play, run these commands in this folder:

    stet build
    tmp/main

It needs a window of at least 72 columns and 22 rows. In a smaller one it asks for more room, and your game waits as you left it. It's best at 80 by 24 or larger, with 256 colors. With `NO_COLOR` set, it draws with characters instead.

## How to play
Cover the faint figure on the screen with shadow, and let little spill outside it. You win when all three of these are true:

- No more than 10% of the figure is uncovered.
- The spill is no more than 10% of the figure's area.
- No part of the figure or the shadow is more than two steps, across or up, from the other. An arrow key moves a prop by one such step.

Only the shadow is judged. So the rabbit's tail needs shadow on it or close to it, but any prop may cast that. You don't always need every prop: the cat can be made with an ear hidden in its head, and the ship with its mast hidden in its hull, if other props are moved to make up for them.

On the left is the stage from overhead, with the lamp at the bottom. On the right is the screen. The figure is pale blue where it's still uncovered, and the shadow is black where it covers the figure and red where it spills. The selected prop's shadow is purple, and orange where it spills. Two meters below show how much is uncovered and how much spills.

Without color, the figure is `░` where it's uncovered, and the shadow is `█` on the figure and `x` where it spills, or `▓` and `X` for the selected prop. A cell that's half uncovered is `▀` or `▄` if its other half is covered, and `%` if that spills.

| Key | What it does |
|-|-|
| Tab, Shift-Tab, 1 to 7 | Selects a prop |
| ← → | Slides it. With Shift, it makes a *stride* of four moves at once |
| ↑ ↓ | Raises or lowers it. With Shift, it makes a stride |
| + (or =) and - | Brings it toward the lamp, so that its shadow swells, or takes it away |
| z and x | Turns it by 15°, as its shadow is seen |
| c and v | Swivels it by 30°, to show the lamp another side. Half a turn mirrors a wedge |
| h | Has one prop placed for you |
| r | Starts the figure again |
| u and y | Takes back the figure's last step, or does it again, even after a win |
| n and p | Goes to the next or the previous figure |
| Enter | Goes on after a win. It skips the figures that you've made, until you've made them all |
| q | Quits, and keeps the game for next time |

A capital does just what its small letter does, so Caps Lock makes no difference.

### An example: the Cottage
This command starts a new game, and leaves any saved one alone:

    tmp/main --no-save

The meters begin at 88% uncovered and 56% spill. Press the keys in each row, from left to right.

| To place | Press | The meters then show |
|-|-|-|
| The walls | `1`, Shift-→ four times, Shift-↓ five times, and `++++` | uncovered 40%, spill 28% |
| The roof | `2`, Shift-← three times, Shift-↑ four times, and `+` | uncovered 15%, spill 9% |
| The chimney | `3`, `zzzzzz+`, Shift-← twice, and Shift-↓ twice | uncovered 9%, spill 3% |

The last key wins. The top row fills in its first star, as in `★☆☆☆☆☆  1/6  The Cottage`, and says "Bravo!". A moment later, the curtains open on your cottage, above these words:

    The Cottage, all your own work

Press Enter to go on to the Fish, or q to quit.

### Taking steps back
For u and y, a *step* is a move, a stride, a request for help or an r that changes where a prop is or how often you've been helped. Selecting a prop or a figure isn't one. Each figure keeps its own last 500 steps. If there's no step to take back or to do again, the key does nothing.

### Asking for help
Press h to have one prop placed, and press it again as often as you like. The curtain call counts each request as a *helping hand*, even if you took it back.

Every figure was drawn as the shadow of its own props, and a *mark* is the pose that one of them had then. Help takes the first prop that isn't in place, going round from the selected one, puts it exactly on the nearest free mark, and selects it.

- A prop is *exactly on* a mark of its own shape and size if it casts the very shadow that it would cast there. It's *close* to that mark if no part of either shadow is more than two steps, across or up, from the other, measured as for a win.
- A prop that's close to a mark is in place. Help leaves it where you put it, and doesn't count its mark as free.
- *Twins*, which have the same shape and size, may take each other's marks, but a mark has room for only one prop. If twins are close to the same mark, one that's exactly on it keeps it. If that doesn't decide, the one that help would come to last keeps it. The others aren't in place.
- If every prop is in place and you still haven't won, help takes the first that's a little off, going round in the same way, and puts it exactly on its mark.

## Keeping the game
Each change is saved within a second, and the next game carries on from there. The same figure is on the stage, and every figure has its arrangement, its selected prop, its helping hands and all its steps.

| Option | Where the game is kept |
|-|-|
| neither | In `.shadow-theater`, in your HOME folder |
| `--save FILE` | In FILE. If there's no such file yet, a new game begins |
| `--no-save` | Nowhere. It plays a new game, and reads and writes nothing |

If you give both options, or give neither when HOME is unset or empty, the program exits with 2. If the file is unreadable, damaged or not a saved game, or its folder is missing, or another game is using it, the program names it and says which, leaves it alone and exits with 1. A link counts as the file that it leads to.

If a save fails, you play on and see "Not saved". It's tried again at the next change and at the end. If that last try fails, one line says so and names the file at fault, and q exits with 1.

A save also fails if something else has put a different saved game in the file, such as a backup, and it leaves that game alone. Move it away, and your next change is saved.

Beside the file is an empty one whose name ends in `.in-use`, which a running game locks. It stays afterward, and hinders nothing, even if it's read-only. But if what has that name can't be locked, as with a folder, a link or an unreadable file, the game plays and its saves fail. The line at the end then names the `.in-use` file. Remove it, and the game can be saved again.

### Two limits
- Ctrl-Z suspends the game, but first waits for a save that's under way, however long the disk takes.
- A second line about a denied write may be printed if the file is a stranger's link in a shared folder such as /tmp, or if permissions change during a save.

## What's proved
Everything in this list is proved for every game that could be played. The proofs are about the game's rules, and not about its shadows, its keys or its pictures. The next section has all that's only tested.

- **The rule for a win** is exactly the one above, measured at a grid of points. A shadow whose area is more than a tenth larger or smaller than the figure's never wins, and a perfect match always does.
- **Only the shadow counts.** A figure is won just when its props' combined shadow meets that rule. Two arrangements that shade the same points both win, or neither does.
- **What's uncovered and what spills** are true counts of those points, and their percentages are rounded up.
- **Every figure can be made.** You always have the figure's own props, and from any arrangement there are moves that win.
- **A move** changes no prop but the selected one. After a win, neither a move nor help changes any.
- **Help** moves one prop, and leaves the others. It takes a prop that isn't exactly on a mark, or one of two twins that are exactly on the same mark. It puts that prop exactly on a mark of its own shape and size, and never one that another prop is exactly on. From any arrangement, asking wins in at most one request for each prop. All this supposes that no figure has two marks just alike.
- **Help spares what you've brought close,** as long as some prop isn't close to any mark. It then never moves a close prop that has its mark to itself. Nor does it put a twin on that mark, provided that the prop is close to no other.
- **Nothing hurries you.** Until the figure on the stage is made, nothing in the game changes unless you press a key. Even after a win, only a key moves a prop or brings on another figure.
- **A small window.** When the game is drawn for fewer than 72 columns or 22 rows, no key and no passing time changes it or its curtain call.
- **The other figures.** No key changes a figure that isn't on the stage. Going on after a win always comes to a figure that hasn't been made, if there is one.
- **A step.** A move, a stride, help or a restart adds one step if it changes a pose or the count of helping hands, and otherwise adds none. A new step discards those that could be redone, and the figure keeps its last 500.
- **Taking a step back** restores the props and the selection from just before it, and doing it again restores those from just after. Going back any number of steps and then forward again returns the same arrangement and helping hands.
- **Helping hands.** Each request before a win adds one, and taking a step back never lowers the count. It falls only when every prop goes back to where it started.
- **A kept game** comes back whole from the bytes that were made for its file: the same figure is on the stage, and every figure is just as you left it.
- **A save checks first.** It checks the lock and reads the file, and then writes the game all at once or not at all.
- **A save spares another game.** It writes only if it found no file, the game that this one last read or wrote, or one that it has since failed to save. A game that's put there during the save isn't protected.

The proofs take Stet's libraries on trust, and suppose that memory doesn't run out. They don't rule out a freeze or a crash, except that help can't freeze, and can't crash short of 2^56 requests. Indexes and arithmetic that aren't proved safe are checked as the program runs.

## What's only tested
Nothing in this section is proved. It's tried on chosen or generated examples.

### What all the proofs rely on
- **The shadows** are right. Those of seven sample solids and of every prop in the show are compared with a separate projection of their outlines, in generated poses. The samples' shadows swell toward the lamp.
- **The keys** and their capitals do what the table above says.
- **The colors** are true. In generated arrangements, each pixel has the color that's described above, and the colored areas are the ones that the judge counts. Without color, no cell hides what's uncovered, shaded or spilled in it. A round shadow is drawn round.

### Where each proof stops
These have the same names as the proofs that they go with.

- **The rule for a win.** The grid covers the screen evenly, with 96 by 80 points, and the terminal's size doesn't change a verdict.
- **A move** goes the right way, and a stride goes the right distance.
- **Help.** No figure has two marks just alike. A plain model checks, in generated arrangements, which prop help takes first, which twin keeps a mark that they share, which free mark is chosen, and what help does when every prop is in place.
- **Help spares what you've brought close.** No prop can be close to two marks.
- **A small window.** The game notices a resize, doesn't keep for later the keys that were pressed in a small window, and plays from 72 by 22 up.
- **The other figures.** The figure that you leave keeps its arrangement.
- **A step.** A restart puts the props back.
- **Helping hands.** The count is exact after you undo or redo a restart.
- **A kept game.** On a simulated machine, the game is saved when it should be, it's kept however it ends, and the next one starts from that file. A kill, a power cut or a failing disk leaves a whole game, and a slow disk holds up no key.
- **A save checks first.** Those checks refuse a file that's in use, damaged or not a saved game, so it isn't overwritten. Taking the lock and checking permissions leave the file alone.
- **A save spares another game.** A failed save counts only if it may have reached the file, and a save goes ahead when it should.

### What has no proof
- Each figure fits on the screen, and isn't won if one prop is left out while the others stay on their marks.
- Each figure starts with every prop's shadow on the screen, and no two overlap. That's tried at points a tenth of a step apart.
- A prop that's left out leaves something uncovered on the screen, and the overhead view's words can be read. That's tried in the smallest windows and in generated ones.
- The overhead view shows each sample's outline, which prop hides which, the props' colors, the beam and the list of props.
- The meters, the advice, the notice in a small window, the curtain call and its timing are right, and so is the drawing without color. The example above plays as it's shown.
- The options, the refusals and "Not saved" work as they're described, and the terminal is put back at the end.
- Ctrl-Z suspends a game that's kept, not kept or failing to save. That's tried on a simulated machine.
- A leftover `.in-use` file serves or is named. Quitting prints one line if the last save failed, and otherwise nothing. The built program is tried with six kinds of denied save, two of which need root to set up.

## The code
| In src/ | What it has |
|-|-|
| solid, prop, stage | The shapes, and the light that they block |
| pose | Where a prop can be, and the moves |
| silhouette, judge | The shadow as a grid, and the rule for a win |
| figures | The six figures |
| history | One figure's steps, and its count of helping hands |
| puzzle, stagehand, show | One attempt at a figure, the help, and the order of play |
| puzzle_proofs, stagehand_proofs | The proofs that moves and help lead to a win, and that help spares close props |
| saved_game, save_file, autosave | What's kept of a game, the file that it's in, and when it's saved |
| lock, own_games | The lock that keeps other games out, and the games that may be saved over |
| links, denials | The file that a link leads to, and the writes that would be denied, which the game doesn't try |
| problem | Why a game can't be opened or saved, and the words for that |
| picture, screen_picture, stage_picture, curtain_call | Square pixels, and the three pictures |
| keys, view, main | The keys, the layout and the terminal |

A module's own tests are in the .tests file of the same name. These .tests files have no module:

| In src/ | What it has |
|-|-|
| help, undo, small_window | Tests of those rules, played with the keys |
| help_model, undo_model | Plain models that the code is compared with |
| keeping, hindered, suspending | Tests on a simulated machine, of saves that work, saves that something hinders, and Ctrl-Z |
| player, machine, keyboard, pixels, levels | The tests' helpers |

The scripts in test/ play the built program. `stet prove` checks the proofs, and `stet test --scripts` runs the tests and the scripts.
