# Reviews

## 2027-01-08, of 5436115

I drove the built page in Chromium, by mouse, finger and keyboard, at 20 window sizes. I tried Undo twice over, during both questions, with the focus on several controls, and after its 30 seconds. I also tried a dry pot, 300 seeds, full storage, a second tab, a damaged save, a killed browser and ten odd files, one of them 700 MB. In 40 random sessions of 160 moves, run on the rules alone, the metal always came to 15 kg, and every Undo and save gave back the same steps. No proved rule failed. I had no real phone or GPU, so the touches were emulated.

### Bugs

**1. One tap can melt a specimen for good, with no message and no Undo.**

- **Input.** On a touch screen at 1024 × 600, start afresh and lift Nos. 1 to 9. Wait 7 seconds, tap the melt at (322, 72) to drop a seed near the top of the pot, and wait 30 seconds. Then tap that crystal once, on its top rim at (328, 50). In a page test, that's `add_touch_screen()`, and for the last tap `finger_down(css("canvas"), 328.0, 50.0)`, `wait(100ms)` and `finger_up()`. By hand the crystal's shape varies, so tap it where the message's × will be.
- **Right answer.** No. 10 takes the first niche, and "No. 1 (… g) was melted to make room." stays for 30 seconds, with Undo. TICKET.md asks for that, and README.md says "You're told when you melt a specimen".
- **What it did.** No. 10 took the niche, and the message was dismissed as the finger came up. There was no Undo, U did nothing, and No. 1 was lost. That happened in all four tries at this size, and also at 768 × 1024.
- **The same tap can press Undo instead.** At 800 × 500, seed at (267, 60), wait 30 seconds, and tap the crystal at about (267, 49). The crystal that I meant to lift was melted: the shelf had Nos. 1 to 9, and the page said "No. 10 (85 g) was melted to make room." That happened in all four tries, and U did bring it back.

Both need a finger, a full shelf, and a crystal at the very top of the pot. A mouse's double click didn't do it.

**2. Undo during "Melt down …?" leaves a notice over every button in the bar.** This one is minor.

- **Input.** At 1100 × 700, keep No. 2 and melt down No. 1. Look at No. 2, press "Melt down", and press Undo while the page is asking.
- **Right answer.** No. 1 comes back, and the bar stays uncovered. README.md says "All messages lie over the pot".
- **What it did.** No. 1 came back, but "This page changed before you could answer “Melt down No. 2 (139 g)?”" covered "Drop a seed", "Lift", "Add a specimen", "Tend it for me" and "Start afresh". It was still there a minute later, and after No. 2 had been melted. It has its own Dismiss.

### For the owner to decide

README.md allows each of these, but each can cost someone a specimen.

1. **In a dry pot with crystals growing, a melt is final within a second.** I ran the pot dry at cooling 0, melted down No. 1 (5,781 g), and pressed U a second later. The crystals had taken 73 g, so Undo was refused, though the message still offered it. Lifting and melting those crystals would free the metal, but that melt would replace the offer. TICKET.md gives no such exception. Should the metal be held back for the 30 seconds?
2. **A double click on "Lift" can melt two specimens, and only the second can be undone.** With a full shelf and two clusters in the pot, Nos. 1 and 2 both went. The page was left with just the message about No. 2. Should Lift count a double click once, as the picture does?
3. **One damaged specimen loses the whole save.** I changed one digit of one specimen in a save of nine. The page said that it couldn't be read, and at once wrote the first visit's samples over it. Should the old save be set aside, or its sound specimens kept?
4. **While the browser isn't saving, opening a second tab loses what's unsaved.** With storage full, I lifted and kept No. 10, and opened another tab. The first tab then offered only "Use it here", which went back to the old save, so No. 10 could no longer be downloaded. The page had warned that it wasn't saving.
5. **A browser that's killed loses its latest saves.** A specimen that I'd lifted about ten seconds earlier, and kept, was gone. Only a download is safe from that.
6. **Undo is refused when the newcomer in its niche is kept,** even though eight others aren't. The page says so, and letting the newcomer go melts it at the next Undo. TICKET.md doesn't cover this.
