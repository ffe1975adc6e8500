# Notes

## Open questions about the spec
None.

## Rules that must always hold
1. I can make every figure with the props and the keys that I'm given, whatever I've done so far.
2. Only the shadow decides whether I've won. If it's close enough, it doesn't matter which prop went where, or how big my terminal is.
3. A big blob that smothers the figure never wins, since no more than a tenth of the figure's area may spill. Nor does a shadow win if it leaves more than a tenth of the figure uncovered, or if any part of the figure or the shadow is more than two steps, across or up, from the other. Any shadow within those limits wins, even if I've hidden a prop and made up for it with the others.
4. A shadow is the one that the real solid would cast from there, and it swells as the prop nears the lamp.
5. A round shadow looks round on my terminal, and the colors tell me truly what's uncovered and what spills.
6. When I ask for help, one prop is placed and the others stay where I put them. If I keep asking, I win.
7. Nothing hurries me. Until I've won, nothing changes unless I press a key.

## Other rules
- A character cell is taken to be twice as tall as it's wide.
- A prop that's brought nearer heads straight for the lamp, so its shadow swells where it is, by about a tenth at each of eight steps.
- A prop's center can't leave the beam. Any shadow that falls beyond the screen's edge isn't seen, and isn't judged.
- A win is noticed at once, even partway through a stride, and the props then stay put until the figure is restarted.
- Props pass through each other, so no move and no help is ever blocked by another prop.
- Help may be asked for again and again, and places one prop each time. The curtain call says how often it was asked for.
- Help places the selected prop, or the next one if that's already in place, and selects it. Props of the same shape and size may take each other's places, and one that's placed goes to the nearest that's free.
- Any figure can be played at any time, and keeps its arrangement while another is on the stage. Coming back to one that's been made replays its curtain call, and restarting it gives up its star.
- Enter skips the figures that have been made, until they all have.
- Ctrl-C exits with 130, and having no terminal exits with 1.
