# Reviews

## 2027-01-08, at d39e23b

One bug was found. Everything below was seen in the built page, in Chromium. Phones were emulated, and nothing was judged by ear.

### Bug: on a phone, a double tap on one part's × also removes the next part

- **Input.** On a touch screen of 390 × 844 or 360 × 740, keep the ticket's "First climb", whose parts are Canter and Walk. Scroll so that part 1's × is in the middle of the space below the stair, as `scrollIntoView({ block: "center" })` does. Tap it twice, 100 or 250 ms apart, without moving the finger.
- **Right answer.** Canter goes and Walk stays, since the listener only aimed at Canter. Removing doesn't ask and has no undo, so a slip of the finger mustn't cost another part. A mouse's double click removes just one, and so does a held Enter.
- **What it did.** Both parts went, and after a reload the piece has "2 bars, 0 parts". Walk's throw, note, loudness and bars are lost. If its gait is "not found yet", the part can't be added again.
- **How often.** It depends on how far the page is scrolled. With pieces of two, three and eight parts, it happened in 4 of 12 positions on each phone, and in none with a mouse at 1280 × 720. Another case is part 2 of eight, with the page scrolled to its end, which leaves six.

### For the owner to decide

These aren't counted as bugs, but each could hurt a listener. README.md gives the first five as rules or limits.

- **One arrow key can lose a part's throw for good.** With only Walk collected, keep "First climb", and press Up and then Down in "Gait of part 1". Canter becomes Walk at once, and is no longer offered.
- **One arrow key can lose a bar.** Down and then Up in "Bars" leaves "First climb" with two bars, but the second is now silent.
- **Two tabs that edit a piece in the same instant lose one edit,** with no warning. Each turned on a different bar, and only one stayed on.
- **Another tab's ball outlasts starting over.** Throw wood, push 12, lift 29 in one tab, and erase in another. Walk is collected a few seconds later.
- **Damage to saved numbers can add a gait.** Changing Walk's saved throw to push 21, lift 26 added Canter. Walk was kept.
- **A crash can undo starting over.** With the browser killed two seconds after Erase, the erased gaits were back at the next visit.
- **Keep closes the link even if the piece can't be saved.** With IndexedDB refused, the page says that it couldn't save, and the browser asks before a reload. After that, the piece is neither in the list nor in the address.

### What else was tried, and held

- **Against a separate model of the physics:** the gaits of all 4,320 throws, the pitch and beat of every note in eight random pieces, and the jumps and last counts shown for 25 tries.
- **Editing:** 400 random edits and tries, each piece then reloaded and its link compared with a model's. Also typing in the middle of a name, shortcut letters in fields, and double presses on Keep, Try, New piece, Add a part and Close.
- **Links:** about 30 odd ones, with repeated or unsorted bars, numbers out of range, markup, control characters, deep nesting and stray query strings.
- **Storage:** two tabs, a frozen tab, going back to a cached page, a killed browser just after a find and an edit, a save cut short, and blocked storage.
- **Size:** all 4,320 throws made by handfuls, then reloaded and erased with a second tab open. No frame took over 0.16 s. The largest piece fits screens from 320 to 1,920 pixels wide.
- **Try:** by mouse and touch, in the editor and in a link, with no scrolling.

### What's called proved

Two rules in README.md said more than their claims, and are corrected there. In a scratch copy, `stet prove` still passed with a piece's notes left unsorted, and with each run starting at its throw's first hop and on C. The tests catch the lost order and the wrong hop. A try that edits its piece is refused by the compiler, as README.md says.
