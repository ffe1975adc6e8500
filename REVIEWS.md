# Reviews

## 2027-01-07, of commit 2e83705
Two bugs, both seen in the built program on a terminal.

### Bugs
1. **With `--no-save`, Ctrl-Z freezes the game once anything has changed.**
   - Input: in a shell, run `tmp/main --no-save` at 80 by 24. Press ←, and then Ctrl-Z. Tab in place of ← does it too.
   - Right: the game is suspended, the shell's prompt is back, and `fg` carries on. NOTES.md has Ctrl-Z suspend the game, and it does with `--save FILE`, or with `--no-save` before the first change.
   - Seen: the picture stays, no prompt comes, and `h`, `q`, Ctrl-C, Ctrl-\ and another Ctrl-Z all do nothing. It was the same after 40 seconds. It took a SIGTERM from elsewhere, or closing the terminal, to end it, so the game in play is lost. After the SIGTERM, the shell ran the keys that had been typed at the frozen game as a command.
2. **A link into a missing folder is refused with the wrong reason.** This is minor, since nothing is lost.
   - Input: with no folder `usb`, run `ln -s "$PWD/usb/game" l`, and then `tmp/main --save l`.
   - Right: "l is in a folder that's missing", as `--save usb/game` says of that file. NOTES.md says that the line tells which problem it is, and that a link counts as the file that it leads to.
   - Seen: "l is unreadable: access is denied", with exit 1. That sends someone whose disk isn't plugged in to look at permissions. A test in src/save_file.tests expects "unreadable" here.

### For the owner to decide
- **Should a save replace a different saved game without a word?** A save spares only a file that the game would refuse to open. Start `--save a` and press `z`. Move a backup that has a star onto `a`, and press `z` again: the backup is gone, with no warning. Likewise, if `a.in-use` is deleted while a game runs, a second game opens `a`. It can win a star and quit, and the first game's next move wipes that out.
- **May a whole prop's shadow vanish?** NOTES.md allows that a sliver thinner than a pixel may not show, and below 80 by 24 that can be a whole prop. At 72 by 22, press `p7ccczzzzzz`, Shift-↓ four times, and ↑. The ship's pennant is selected, edge on in the middle of the screen, and none of its shadow is drawn. It also vanishes at 80 by 23, but not at 80 by 24.

### What else was tried, with no fault found
- About 11,000 random keys over all six figures, with capitals, quitting and coming back, against a separate model with its own shadows. The stars, both meters, and the selected prop's nearness, turn and swivel agreed after every key. That covers help, u, y and r. The helping hands agreed at 204 curtain calls.
- Saved files that were empty, cut short, doubled, changed in one byte, or replaced by text during play. A folder, a pipe, a device, links, and names that were odd or 255 bytes long. Two games on one file, and HOME unset, empty, relative or missing. A file without read permission wasn't tried.
- Ending by q, Ctrl-C, five signals and closing the terminal. Suspending a kept game, and then resizing, `bg` or closing the terminal.
- The largest game, with 500 steps in every figure. It reopens, and each of ten keys took at most 10 ms.
- The curtain call's timing in windows up to 400 by 110, several terminals' codes for the keys, pasted text, and running with no terminal.

## 2027-01-07, a second look, of commit 21ecb3c
Three more bugs, all seen in the built program on a terminal, and all needing a file or folder that can't be written. File modes have to count, so don't try them with root's powers. The code hasn't changed since the review above, and its Ctrl-Z freeze is still there and is still the worst.

### Bugs
1. **A game that began in a folder that couldn't be written keeps no other game out, and its q then wipes out the other's star.**
   - Input: run `mkdir d; chmod 555 d; tmp/main --save d/g`, and press `z`. It shows "Not saved". Leave it running. In another terminal, run `chmod 755 d; tmp/main --save d/g`, press `hhh` to win the Cottage, and then `q`. Press `q` in the first game, and start the game once more.
   - Right: the star isn't lost. Either the second game is refused as "in use by another game", as README.md and NOTES.md say, or the first one's save fails and says so.
   - Seen: the second game starts, and its star is saved. Both exit with 0 and say nothing, and the star and its steps are gone. Unlike the cases in the first question above, nobody touched the saved file or its lock, and the first game only quit.
2. **A leftover `.in-use` file that can't be written stops every save, and the wrong file is blamed.**
   - Input: run `tmp/main --save g`, and press `z` and `q`. Run `chmod a-w g*; chmod u+w g`, as when a protected copy is put back in use. Run `tmp/main --save g`, and press `hhh` and `q`.
   - Right: the game is saved, since `g` and its folder can be written, and README.md says that the `.in-use` file "stays afterward, and hinders nothing". Failing that, the line names `g.in-use`.
   - Seen: "Not saved", and then "the game wasn't saved: g can't be written: access is denied", with exit 1. The star is lost. Every later game does the same, even once `g` is deleted, until `g.in-use` is. If `g.in-use` is a folder or a link, the line says that of `g`.
3. **A game that was saved can end by saying that a save was denied.** This is minor, since nothing is lost.
   - Input: save a game in `d/g`, and quit. Run `chmod 555 d; tmp/main --save d/g`, and press `z`. Run `chmod 755 d` elsewhere, and press `z`, which clears "Not saved". Press `q`.
   - Right: no message. NOTES.md has a line only if the last try fails.
   - Seen: exit 0, and "A save was denied, because the file's folder isn't writable. The new contents have to be written there before they replace the old. (said once an hour)". By then the folder is writable, and the whole game is saved. If the last try does fail, this comes as well as the game's own line.

### For the owner to decide
- **Should a held key keep up in a very large window?** At 400 by 110, press `p`, and hold `z` for three seconds at 30 repeats a second. The picture stood still for up to 1.1 seconds, and the prop went on turning for 1.4 seconds after the key was let go. The Rabbit kept up at 320 by 80 and below, and saves still came within a second at 640 by 180.

### What else was tried, with no fault found
- Saved files that were unreadable, read-only, private or hard-linked, or were removed or made unreadable during play. A limit on file size, and ten odd paths for `--save`.
- 250 saved files with one byte changed and the checksum made right. Each was refused as damaged, or played without a panic.
- 150 kills at about the moment of a save, which left no stray file and never stopped the next start. Of four games started at once on one file, just one ran, 20 times out of 20.
- A kept game with `kill %1` after Ctrl-Z, SIGTSTP and SIGSTOP from outside, a start with `&`, a wrapper script, no shell, and redirected input or output.
- A terminal that has stopped taking output. The last change is still saved, though SIGTERM hadn't ended the game after 8 seconds.
- Six kinds of TERM and none, 16 colors, NO_COLOR, windows from 1 by 1 to 2000 by 600, and all six curtain calls, by eye.
- Mouse reports, function keys, a terminal's replies and broken UTF-8, none of which was taken for a move. Esc-Tab, which terminfo gives as the Linux console's Shift-Tab, does nothing. A real console wasn't tried.
