# Reviews

## 2027-01-08, at d39e23b

One bug was found. Everything below was seen in the built page, in Chromium. Phones were emulated, and nothing was judged by ear.

### Bug: on a phone, a double tap on one part's × also removes the next part

- **Input.** On a touch screen of 390 × 844 or 360 × 740, keep the ticket's "First climb", whose parts are Canter and Walk. Scroll so that part 1's × is in the middle of the space below the stair, as `scrollIntoView({ block: "center" })` does. Tap it twice, 100 or 250 ms apart, without moving the finger.
- **Right answer.** Canter goes and Walk stays, since the listener only aimed at Canter. Removing doesn't ask and has no undo, so a slip of the finger mustn't cost another part. A mouse's double click removes just one, and so does a held Enter.
- **What it did.** Both parts went, and after a reload the piece has "2 bars, 0 parts". Walk's throw, note, loudness and bars are lost. If its gait is "not found yet", the part can't be added again.
- **How often.** It depends on how far the page is scrolled. With pieces of two, three and eight parts, it happened in 4 of 12 positions on each phone, and in none with a mouse at 1280 × 720. Another case is part 2 of eight, with the page scrolled to its end, which leaves six.

### For the owner to decide

These aren't counted as bugs, but each could hurt a listener. README.md gives the first five as rules or limits.

- **One arrow key can lose a part's throw for good.** With only Walk collected, keep "First climb", and press Up and then Down in "Gait of part 1". Canter becomes Walk at once, and is no longer offered.
- **One arrow key can lose a bar.** Down and then Up in "Bars" leaves "First climb" with two bars, but the second is now silent.
- **Two tabs that edit a piece in the same instant lose one edit,** with no warning. Each turned on a different bar, and only one stayed on.
- **Another tab's ball outlasts starting over.** Throw wood, push 12, lift 29 in one tab, and erase in another. Walk is collected a few seconds later.
- **Damage to saved numbers can add a gait.** Changing Walk's saved throw to push 21, lift 26 added Canter. Walk was kept.
- **A crash can undo starting over.** With the browser killed two seconds after Erase, the erased gaits were back at the next visit.
- **Keep closes the link even if the piece can't be saved.** With IndexedDB refused, the page says that it couldn't save, and the browser asks before a reload. After that, the piece is neither in the list nor in the address.

### What else was tried, and held

- **Against a separate model of the physics:** the gaits of all 4,320 throws, the pitch and beat of every note in eight random pieces, and the jumps and last counts shown for 25 tries.
- **Editing:** 400 random edits and tries, each piece then reloaded and its link compared with a model's. Also typing in the middle of a name, shortcut letters in fields, and double presses on Keep, Try, New piece, Add a part and Close.
- **Links:** about 30 odd ones, with repeated or unsorted bars, numbers out of range, markup, control characters, deep nesting and stray query strings.
- **Storage:** two tabs, a frozen tab, going back to a cached page, a killed browser just after a find and an edit, a save cut short, and blocked storage.
- **Size:** all 4,320 throws made by handfuls, then reloaded and erased with a second tab open. No frame took over 0.16 s. The largest piece fits screens from 320 to 1,920 pixels wide.
- **Try:** by mouse and touch, in the editor and in a link, with no scrolling.

### What's called proved

Two rules in README.md said more than their claims, and are corrected there. In a scratch copy, `stet prove` still passed with a piece's notes left unsorted, and with each run starting at its throw's first hop and on C. The tests catch the lost order and the wrong hop. A try that edits its piece is refused by the compiler, as README.md says.

## 2027-01-08, at 0931b2e

A second review, which looked where the first didn't. It found one small bug, and the double tap above is still open. Everything below was seen in the built page, in Chromium. Phones were emulated, and nothing was judged by ear.

### Bug: a piece's opening notes run together when it's the first sound of a visit

- **Input.** Make a piece of one bar, with Tiptoe (wood, push 1, lift 13) on C. Open its link in a new tab, set the tempo to 4×, and press Play. When it ends, press Play again. Compare the times at which its tones are started on the browser's real audio clock.
- **Right answer.** Both plays have the same rhythm, with C♯, D and E♭ some 40 to 50 ms apart. README.md says that a piece always "plays the same notes on the same beats, whether just composed, reloaded or opened from its link".
- **What it did.** In all five visits, the first play struck C♯ and D within 3 ms of each other, and in two it struck E♭ in the same instant too. So the scale opens with a cluster. The second play was right each time, and no note was lost. It also happens to a kept piece after a reload, but not if Mute and Unmute were pressed first.
- **How often.** The table has the gap between the first two notes, over five visits each. A slow processor is Chromium's fourfold throttle, standing in for a phone. Whoever is sent a link hears the first play.

| Piece | Tempo | Processor | First play | Second play |
|-|-|-|-|-|
| Tiptoe | 1× | usual | 144 to 165 ms, which is about right | 163 ms |
| Tiptoe | 2× | usual | 0 to 41 ms | 72 to 84 ms |
| Tiptoe | 4× | usual | 0 to 3 ms | 36 to 48 ms |
| Tiptoe | 1× | slow | 25 to 48 ms | 140 to 160 ms |
| "First climb" | 1× | slow | 425 to 445 ms, which is right | 425 to 445 ms |
| "First climb" | 4× | slow | 3 to 17 ms | 92 to 128 ms |

### For the owner to decide

These aren't counted as bugs, and README.md gives none of them.

- **A shortcut's letter edits the piece while a part's list has the focus.** In "Gait of part 1", T throws nothing, and turns Canter into Tiptoe if that's collected. In "Loudness of part 1", M doesn't mute, and turns Loud into Medium. That's how a browser's lists work, but the edit is saved at once, with no undo.
- **In high contrast mode, a link's grid looks empty.** With forced colors, a bar that plays looks just like one that rests, and the eight dots that count repeats never light. The editor's grid can still be read.
- **A reload in the instant after Erase can undo it.** In one of three tries, 20 ms after Erase, all 12 gaits came back. The browser did ask before reloading.

### What else was tried, and held

- **Sound in real time:** all 21 gaits at 4× for six minutes, or 83,000 tones. The level and the rate of notes stayed steady, and memory didn't grow. After Mute, what's ringing falls by 27 dB in a second.
- **Editing:** a length that's typed but not entered, followed by a click or tap on each of eight controls. Also the wheel over "Bars", lengths such as 04 and 1e1, a name typed through an input method, half an emoji, typing while a second tab plays, and a reload straight after an edit.
- **Changes under an open editor:** finding a gait and starting over. Each list still showed its part's gait.
- **Double clicks and taps** on a piece's title, and on Cancel and Delete in the dialog, in 60 positions. None changed a piece unasked.
- **The map:** 80 clicks including its corners, a swipe, two fingers, and a hint that goes while a finger is on it.
- **Keys:** capitals, Ctrl, and shortcuts on a slider, in the help and after a button is disabled.
- **Elsewhere:** plain HTTP that isn't a secure context, Back and Forward around a link, and a phone on its side. A collection that was saved by the page at 7b3fdff, before spares, kept its throws, with the old tab still open and throwing.
