# Reviews

## 2027-01-08, of 5436115

I drove the built page in Chromium, by mouse, finger and keyboard, at 20 window sizes. I tried Undo twice over, during both questions, with the focus on several controls, and after its 30 seconds. I also tried a dry pot, 300 seeds, full storage, a second tab, a damaged save, a killed browser and ten odd files, one of them 700 MB. In 40 random sessions of 160 moves, run on the rules alone, the metal always came to 15 kg, and every Undo and save gave back the same steps. No proved rule failed. I had no real phone or GPU, so the touches were emulated.

### Bugs

**1. One tap can melt a specimen for good, with no message and no Undo.**

- **Input.** On a touch screen at 1024 × 600, start afresh and lift Nos. 1 to 9. Wait 7 seconds, tap the melt at (322, 72) to drop a seed near the top of the pot, and wait 30 seconds. Then tap that crystal once, on its top rim at (328, 50). In a page test, that's `add_touch_screen()`, and for the last tap `finger_down(css("canvas"), 328.0, 50.0)`, `wait(100ms)` and `finger_up()`. By hand the crystal's shape varies, so tap it where the message's × will be.
- **Right answer.** No. 10 takes the first niche, and "No. 1 (… g) was melted to make room." stays for 30 seconds, with Undo. TICKET.md asks for that, and README.md says "You're told when you melt a specimen".
- **What it did.** No. 10 took the niche, and the message was dismissed as the finger came up. There was no Undo, U did nothing, and No. 1 was lost. That happened in all four tries at this size, and also at 768 × 1024.
- **The same tap can press Undo instead.** At 800 × 500, seed at (267, 60), wait 30 seconds, and tap the crystal at about (267, 49). The crystal that I meant to lift was melted: the shelf had Nos. 1 to 9, and the page said "No. 10 (85 g) was melted to make room." That happened in all four tries, and U did bring it back.

Both need a finger, a full shelf, and a crystal at the very top of the pot. A mouse's double click didn't do it.

**2. Undo during "Melt down …?" leaves a notice over every button in the bar.** This one is minor.

- **Input.** At 1100 × 700, keep No. 2 and melt down No. 1. Look at No. 2, press "Melt down", and press Undo while the page is asking.
- **Right answer.** No. 1 comes back, and the bar stays uncovered. README.md says "All messages lie over the pot".
- **What it did.** No. 1 came back, but "This page changed before you could answer “Melt down No. 2 (139 g)?”" covered "Drop a seed", "Lift", "Add a specimen", "Tend it for me" and "Start afresh". It was still there a minute later, and after No. 2 had been melted. It has its own Dismiss.

### For the owner to decide

README.md allows each of these, but each can cost someone a specimen.

1. **In a dry pot with crystals growing, a melt is final within a second.** I ran the pot dry at cooling 0, melted down No. 1 (5,781 g), and pressed U a second later. The crystals had taken 73 g, so Undo was refused, though the message still offered it. Lifting and melting those crystals would free the metal, but that melt would replace the offer. TICKET.md gives no such exception. Should the metal be held back for the 30 seconds?
2. **A double click on "Lift" can melt two specimens, and only the second can be undone.** With a full shelf and two clusters in the pot, Nos. 1 and 2 both went. The page was left with just the message about No. 2. Should Lift count a double click once, as the picture does?
3. **One damaged specimen loses the whole save.** I changed one digit of one specimen in a save of nine. The page said that it couldn't be read, and at once wrote the first visit's samples over it. Should the old save be set aside, or its sound specimens kept?
4. **While the browser isn't saving, opening a second tab loses what's unsaved.** With storage full, I lifted and kept No. 10, and opened another tab. The first tab then offered only "Use it here", which went back to the old save, so No. 10 could no longer be downloaded. The page had warned that it wasn't saving.
5. **A browser that's killed loses its latest saves.** A specimen that I'd lifted about ten seconds earlier, and kept, was gone. Only a download is safe from that.
6. **Undo is refused when the newcomer in its niche is kept,** even though eight others aren't. The page says so, and letting the newcomer go melts it at the next Undo. TICKET.md doesn't cover this.

## 2027-01-08, of afa1f14

This looks where the review above didn't. The code hasn't changed since, so its findings still stand.

In Chromium, I measured the controls, labels, card, Undo message and both questions at 294 window sizes. I tried double presses on buttons that vanish, two fingers, Caps Lock, Back, a lost GPU, no GPU, blocked storage, Escape on a stopped tab, windows from 1 × 1 to 8K, and sound files of up to 1.4 million steps. Undo's 30 seconds ran out properly after a hover, the focus, a tap and a question. Through 1,091 random moves on the page, a separate check of each save found that every step rested on earlier metal, every label had the right weight, and no specimen changed or was lost while kept. On the rules alone, I ran the attendant for ten hours, and grew 600 pots with sudden changes of cooling, half of them by the wall. Every save read back, and no proved rule failed. I had no real phone or GPU, so the touches were emulated.

### Bugs

**1. On a short phone held upright, the shelf's labels hide each other's weights and run off the screen.** Nothing is lost, and a specimen's card still gives its weight.

- **Input.** On a touch screen at 375 × 568, open the page for the first time, and keep Nos. 1 to 3.
- **Right answer.** Each label can be read. README.md says "From 320 × 568 up, either way round, every control and reading is on screen".
- **What it did.** The shelf stood beside the pot, with niches 52 pixels wide and labels of 71 to 78. Specimens of 257 g and 502 g read "No. 1 · 25" and "No. 2 · 5", and No. 3's label ended 8 pixels past the screen's edge. The labels overlapped before any was kept, too.
- **Other sizes.** On a touch screen, it happened from a height of 568 up to 360 × 596, 375 × 608, 390 × 624, 412 × 648 and 430 × 664. A phone is that short when its browser's bars take enough of the screen. With a mouse, kept specimens' labels overlapped by up to 10 pixels at 768 × 850 and 960 × 1040.

### For the owner to decide

1. **Two fingers can melt two specimens, and only the second can be undone.** With a full shelf at 390 × 844, I put two fingers down at once on two clusters, as a pinch would. Both were lifted, Nos. 1 and 2 were melted, and the only message was about No. 2. Should a second finger count?
2. **On a full shelf, a double click on Undo undoes itself.** The next message's Undo appears in the same place, so the specimen comes back and is melted again. The shelf and the message end up as they were, so the button seems not to work. A single press still does. README.md says that buttons count every press.
3. **One sound file can stop all saving.** I wrote a file of 300,000 tiny steps, which is 7 MB and weighs 3,101 g. It was added, and the page said "This browser isn't saving your shelf", but not that this specimen was why. It and my next lift were both gone after a reload. One of 1.4 million steps also took 22 seconds to add. Nothing that I grew came near those sizes. Should a file that can't be saved be refused?
4. **A finger can't turn or tip a specimen by dragging it.** README.md says "The pointer turns and tips it", but also that a touch puts it back, which it does as soon as the finger lands.
