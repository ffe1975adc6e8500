# Shadow Theater
A puzzle for the terminal. Slide and turn solid props between a lamp and a screen until their shadow becomes a cottage, a fish, a cat, a rabbit, a teapot and a sailing ship. Take as long as you like. Each one that you make gets a curtain call.

    stet build
    tmp/main

It's best at 80 by 24 or larger, with 256 colors. With `NO_COLOR` set, it draws with characters instead.

## Playing
On the left is the stage from overhead, with the lamp at the bottom. On the right is the screen. The figure is pale blue where it's still uncovered, and the shadow is black where it covers the figure and red where it spills. The selected prop's shadow is purple, and orange where it spills.

| Key | What it does |
|-|-|
| Tab, Shift-Tab, 1 to 7 | Selects a prop |
| ← → | Slides it, or four steps at once with Shift |
| ↑ ↓ | Raises or lowers it, likewise |
| + (or =) and - | Brings it toward the lamp, so that its shadow swells, or takes it away |
| z and x | Turns it by 15°, as its shadow is seen |
| c and v | Swivels it by 30°, to show the lamp another side. Half a turn mirrors a wedge |
| h | Has one prop placed for you |
| r | Starts the figure again |
| n and p | Goes to the next or the previous figure |
| Enter | Goes on after a win |
| q | Quits. Nothing is saved |

You win when no more than 10% of the figure is uncovered, the spill is no more than 10% of the figure's area, and no part of the figure or the shadow is more than two steps, across or up, from the other. So the rabbit's tail needs shadow on it or close to it, but any prop may cast that. You don't always need every prop: the cat can be made with an ear hidden in its head, and the ship with its mast hidden in its hull, if other props are moved to make up for them.

## What's proved
- The rule for a win is exactly the one above, applied to a grid of 96 by 80 points of the screen. A shadow whose area is more than a tenth larger or smaller than the figure's never wins, and a perfect match always does.
- The verdict is always the one for the props as they stand, and any two arrangements that shade the same points get the same verdict.
- Every figure can be made. You always have the figure's own props, the moves can take a prop from any pose to any other, and the arrangement that the figure was drawn from wins.
- A move changes no prop but the selected one, and help changes no more than one. After a win, neither changes any.

## What's only tested
- That shadows are right. They're compared with a separate projection of each solid's outline, in generated poses, and they swell toward the lamp.
- That help picks a fitting place, and wins within one request for each prop.
- That each figure fits on the screen, and isn't won if one prop is left out while the others stay on their marks, which are the poses that it was drawn from.
- The keys, the colors, the meters, the overhead view and the curtain call, that a round shadow is drawn round, and that nothing changes while you think.

Indexes and arithmetic that aren't proved safe are checked as the program runs.

## The code
| In src/ | What it has |
|-|-|
| solid, prop, stage | The shapes, and the light that they block |
| pose | Where a prop can be, and the moves |
| silhouette, judge | The shadow as a grid, and the rule for a win |
| figures | The six figures |
| puzzle, stagehand, show | One attempt at a figure, the help, and the order of play |
| picture, screen_picture, stage_picture, curtain_call | Square pixels, and the three pictures |
| keys, view, main | The keys, the layout and the terminal |
