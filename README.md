# Shadow Theater
A puzzle for the terminal. Slide and turn solid props between a lamp and a screen until their shadow becomes a cottage, a fish, a cat, a rabbit, a teapot and a sailing ship. Take as long as you like. Each one that you make gets a curtain call.

    stet build
    tmp/main

It needs a window of at least 72 columns and 22 rows. In a smaller one it asks for more room, and your game waits as you left it. It's best at 80 by 24 or larger, with 256 colors. With `NO_COLOR` set, it draws with characters instead.

## Playing
On the left is the stage from overhead, with the lamp at the bottom. On the right is the screen. The figure is pale blue where it's still uncovered, and the shadow is black where it covers the figure and red where it spills. The selected prop's shadow is purple, and orange where it spills.

Without color, the figure is `░` where it's uncovered, and the shadow is `█` on the figure and `x` where it spills, or `▓` and `X` for the selected prop. A cell that's half uncovered is `▀` or `▄` if its other half is covered, and `%` if that spills.

| Key | What it does |
|-|-|
| Tab, Shift-Tab, 1 to 7 | Selects a prop |
| ← → | Slides it, or four steps at once with Shift |
| ↑ ↓ | Raises or lowers it, likewise |
| + (or =) and - | Brings it toward the lamp, so that its shadow swells, or takes it away |
| z and x | Turns it by 15°, as its shadow is seen |
| c and v | Swivels it by 30°, to show the lamp another side. Half a turn mirrors a wedge |
| h | Has one prop placed for you |
| r | Starts the figure again |
| u and y | Takes back the figure's last step, or does it again, even after a win |
| n and p | Goes to the next or the previous figure |
| Enter | Goes on after a win |
| q | Quits, and keeps the game for next time |

Help takes the first prop that isn't in place, going round from the selected one, puts it exactly on the nearest free mark, and selects it. A *mark* is a pose that one of a figure's props had when the figure was drawn. *Twins*, which have the same shape and size, may take each other's marks.

- A prop is in place if it's *close* to a mark of its own shape and size: no part of its shadow, or of the shadow that it would cast there, is more than two steps, across or up, from the other. Help leaves it where you put it, and doesn't count its mark as free.
- A mark has room for one prop. If twins are close to the same mark, one that's exactly on it keeps it. If that doesn't decide, the one that help would come to last keeps it. The others aren't in place.
- If every prop is in place and you still haven't won, help takes the first that's a little off, and puts it exactly on its mark.

A step is a move, a stride, a request for help or an r that changes something, and each figure keeps its last 500. Help that you take back still counts as a helping hand.

A capital does just what its small letter does, so Caps Lock makes no difference.

You win when no more than 10% of the figure is uncovered, the spill is no more than 10% of the figure's area, and no part of the figure or the shadow is more than two steps, across or up, from the other. So the rabbit's tail needs shadow on it or close to it, but any prop may cast that. You don't always need every prop: the cat can be made with an ear hidden in its head, and the ship with its mast hidden in its hull, if other props are moved to make up for them.

## Keeping the game
Each change is saved within a second, and the next game carries on from there, with all its steps.

| Option | Where the game is kept |
|-|-|
| neither | In `.shadow-theater`, in your HOME folder |
| `--save FILE` | In FILE. If there's no such file yet, a new game begins |
| `--no-save` | Nowhere. It plays a new game, and reads and writes nothing |

Giving both, or neither when there's no HOME, exits with 2. If the file is unreadable, damaged or not a saved game, or its folder is missing, or another game is using it, the program says which, leaves the file alone and exits with 1. A link counts as the file that it leads to.

If a save fails, you play on and see "Not saved". It's tried again at the next change and at the end. If that last try fails, one line says so and names the file at fault, and q exits with 1.

A save also fails if something else has put a different saved game in the file, such as a backup, and leaves that alone. Move it away, and your next change is saved.

Beside the file is an empty one whose name ends in `.in-use`, which a running game locks. It stays afterward, and hinders nothing, even if it's read-only. But if what has that name can't be locked, as with a folder, a link or an unreadable file, the game plays and its saves fail. The line at the end then names the `.in-use` file. Remove it, and the game can be saved again.

## What's proved
The proofs are about the game's rules. Three things that those rules rely on are only tested: the shape of each prop's shadow, which key does what, and that the terminal shows the game truly.

- **The rule for a win** is exactly the one above, measured at a grid of points. A shadow whose area is more than a tenth larger or smaller than the figure's never wins, and a perfect match always does. That the grid covers the screen evenly, with 96 by 80 points, is only tested.
- **Only the shadow counts.** A figure is won just when its props' combined shadow meets that rule. Two arrangements that shade the same points both win, or neither does.
- **What's uncovered and what spills** are true counts of those points, and their percentages are rounded up.
- **Every figure can be made.** You always have the figure's own props, and from any arrangement there are moves that win.
- **A move** changes no prop but the selected one. After a win, neither a move nor help changes any. Which way a move goes, and how far a stride goes, are only tested.
- **Help** moves one prop, and leaves the others. It takes a prop that isn't exactly on a mark, or one of two twins that are exactly on the same mark. It puts that prop exactly on a mark of its own shape and size, and never one that another prop is exactly on. From any arrangement, asking wins in at most one request for each prop. All this supposes that no figure has two marks just alike, which is only tested.
- **Help spares what you've brought close,** as long as some prop isn't close to any mark. It then never moves a close prop that has its mark to itself, nor puts a twin on that mark. The part about twins supposes that no prop can be close to two marks, which is only tested.
- **Nothing hurries you.** Until the figure on the stage is made, nothing in the game changes unless you press a key. Even after a win, only a key moves a prop or brings on another figure.
- **A small window.** With fewer than 72 columns or 22 rows, no key and no passing time changes the game or its curtain call. That the game notices a resize, that it doesn't keep those keys for later, and that it plays from 72 by 22 up are only tested.
- **The other figures** keep their arrangements: no key changes a figure that isn't on the stage. Going on after a win always comes to a figure that hasn't been made, if there is one. That the figure that you leave keeps its arrangement is only tested.
- **A step.** A move, a stride, help or a restart adds one step if it changes a pose or the count of helping hands, and otherwise adds none. A new step discards those that could be redone, and the figure keeps its last 500. That a restart puts the props back is only tested.
- **Taking a step back** restores the props and the selection from just before it, and doing it again restores those from just after. Going back any number of steps and then forward again returns the same arrangement and helping hands.
- **Helping hands.** Each request before a win adds one, and taking a step back never lowers the count. It falls only when every prop goes back to where it started. The exact count after you undo or redo a restart is only tested.
- **A kept game** comes back whole from the bytes that were made for its file: the same figure is on the stage, and every figure is just as you left it. When the game is saved, and that the next one starts from that file, are only tested.
- **A file that can't be opened isn't overwritten.** What's proved is that each save checks the lock and the file first, and then writes the game all at once or not at all. That those checks refuse a file that's in use, damaged or not a saved game is only tested, and so is that taking the lock and checking permissions leave the file alone.
- **Another saved game isn't overwritten.** Each save reads the file first, and writes only if it finds no file, the game that this one last read or wrote, or one that it has since failed to save. A game that's put there during the save isn't protected. That a failed save counts only if it may have reached the file, and that a save goes ahead when it should, are only tested.

The proofs take Stet's libraries on trust, and suppose that memory doesn't run out. They don't rule out a freeze or a crash, except that help can't freeze, and can't crash short of 2^56 requests.

## What's only tested
- That shadows are right. Those of seven sample solids and of every prop in the show are compared with a separate projection of their outlines, in generated poses. The samples' shadows swell toward the lamp.
- That the colors are true. In generated arrangements, each pixel has the color that's described above, and the colored areas are the ones that the judge counts. Without color, no cell hides what's uncovered, shaded or spilled in it. A round shadow is drawn round.
- That each figure fits on the screen, and isn't won if one prop is left out while the others stay on their marks.
- That each figure starts with every prop's shadow on the screen, and no two overlapping, at points a tenth of a step apart.
- Which prop help takes first, which twin keeps a mark that they share, which free mark is chosen, and what help does when every prop is in place. These are compared with a plain model, in generated arrangements.
- That the terminal's size doesn't change a verdict.
- That a prop that's left out leaves something uncovered on the screen, and that the overhead view's words can be read, in the smallest windows and in generated ones.
- The overhead view: each sample's outline, which prop hides which, the props' colors, the beam and the list of props.
- That the game is kept however it ends, that a kill, a power cut or a failing disk leaves a whole game, and that a slow disk holds up no key, on a simulated machine. Also the options, the refusals and "Not saved".
- That Ctrl-Z suspends a game that's kept, not kept or failing to save, on a simulated machine.
- That a leftover `.in-use` file serves or is named, and that quitting prints one line if the last save failed, and otherwise nothing. The built program is tried with six kinds of denied save, two of which need root to set up.
- The keys and their capitals, the meters, the advice, the notice in a small window, the curtain call and its timing, drawing without color, and putting the terminal back.

Indexes and arithmetic that aren't proved safe are checked as the program runs.

## The code
| In src/ | What it has |
|-|-|
| solid, prop, stage | The shapes, and the light that they block |
| pose | Where a prop can be, and the moves |
| silhouette, judge | The shadow as a grid, and the rule for a win |
| figures | The six figures |
| history | One figure's steps, and its count of helping hands |
| puzzle, stagehand, show | One attempt at a figure, the help, and the order of play |
| puzzle_proofs, stagehand_proofs | The proofs that moves and help lead to a win, and that help spares close props |
| saved_game, save_file, autosave | What's kept of a game, the file that it's in, and when it's saved |
| denials | The writes that would be denied, which the game doesn't try |
| picture, screen_picture, stage_picture, curtain_call | Square pixels, and the three pictures |
| keys, view, main | The keys, the layout and the terminal |
