# Reviews

## 2027-01-07, of commit 2e83705
Two bugs, both seen in the built program on a terminal.

### Bugs
1. **With `--no-save`, Ctrl-Z freezes the game once anything has changed.**
   - Input: in a shell, run `tmp/main --no-save` at 80 by 24. Press ←, and then Ctrl-Z. Tab in place of ← does it too.
   - Right: the game is suspended, the shell's prompt is back, and `fg` carries on. NOTES.md has Ctrl-Z suspend the game, and it does with `--save FILE`, or with `--no-save` before the first change.
   - Seen: the picture stays, no prompt comes, and `h`, `q`, Ctrl-C, Ctrl-\ and another Ctrl-Z all do nothing. It was the same after 40 seconds. It took a SIGTERM from elsewhere, or closing the terminal, to end it, so the game in play is lost. After the SIGTERM, the shell ran the keys that had been typed at the frozen game as a command.
2. **A link into a missing folder is refused with the wrong reason.** This is minor, since nothing is lost.
   - Input: with no folder `usb`, run `ln -s "$PWD/usb/game" l`, and then `tmp/main --save l`.
   - Right: "l is in a folder that's missing", as `--save usb/game` says of that file. NOTES.md says that the line tells which problem it is, and that a link counts as the file that it leads to.
   - Seen: "l is unreadable: access is denied", with exit 1. That sends someone whose disk isn't plugged in to look at permissions. A test in src/save_file.tests expects "unreadable" here.

### For the owner to decide
- **Should a save replace a different saved game without a word?** A save spares only a file that the game would refuse to open. Start `--save a` and press `z`. Move a backup that has a star onto `a`, and press `z` again: the backup is gone, with no warning. Likewise, if `a.in-use` is deleted while a game runs, a second game opens `a`. It can win a star and quit, and the first game's next move wipes that out.
- **May a whole prop's shadow vanish?** NOTES.md allows that a sliver thinner than a pixel may not show, and below 80 by 24 that can be a whole prop. At 72 by 22, press `p7ccczzzzzz`, Shift-↓ four times, and ↑. The ship's pennant is selected, edge on in the middle of the screen, and none of its shadow is drawn. It also vanishes at 80 by 23, but not at 80 by 24.

### What else was tried, with no fault found
- About 11,000 random keys over all six figures, with capitals, quitting and coming back, against a separate model with its own shadows. The stars, both meters, and the selected prop's nearness, turn and swivel agreed after every key. That covers help, u, y and r. The helping hands agreed at 204 curtain calls.
- Saved files that were empty, cut short, doubled, changed in one byte, or replaced by text during play. A folder, a pipe, a device, links, and names that were odd or 255 bytes long. Two games on one file, and HOME unset, empty, relative or missing. A file without read permission wasn't tried.
- Ending by q, Ctrl-C, five signals and closing the terminal. Suspending a kept game, and then resizing, `bg` or closing the terminal.
- The largest game, with 500 steps in every figure. It reopens, and each of ten keys took at most 10 ms.
- The curtain call's timing in windows up to 400 by 110, several terminals' codes for the keys, pasted text, and running with no terminal.
