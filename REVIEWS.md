# Reviews

The bugs below have since been fixed, and the questions settled. README.md says what holds today.

## 2027-01-09, after Put back (d29944c)

One bug. "The notes" are this burr's catches, the burrs on the sleeve and the loops left standing. Places are in the world's units.

### Bug: a slip of the finger can take a burr off, and Put back doesn't take it back

**Input.** Open a fresh page at 800×390 on a touch screen, and wait 1.5 seconds. Put a finger on the burr under the cuff, at (947, 510). Slide it 10 pixels to the right, hold it for 0.3 seconds, and lift it. Wait 2 seconds, and press B.

**The right answer.** The burr is back on the sleeve with its 5 catches, or else it never came off. The ticket asks for Put back because "a slip of the finger spoils a clump". It counts a drag of a burr on the sleeve as a move, and leaves out only "a tap that only chooses". This touch did more than choose.

**What the page did.** The burr rolled off and fell, and the Rolling peel card noted 0.11 N and 5 hooks. The notes read 0, 2 and 6, and Put back was disabled, so B did nothing. A slide of 13 pixels makes the very same removal, and there B restores 5, 3 and 1.

It shows in other ways too:
- **B takes back an earlier move as well.** Press P and wait 2 seconds before that same slip. B then gives 7, 3 and 1, so the press is lost too. After a slide of 13 pixels it gives 5, 3 and 3, and the press stands.
- **With a mouse.** On a fresh page at 1366×768, push the top burr, at (641, 285), 11 pixels down and hold it for a second. Its catches go from 7 to 14 and a hint counts as tried, but Put back stays disabled.
- **Among clumps.** On the rules, with seeds 1 to 4 and six throws, I slid each stuck burr in eight directions, just short of a drag. Of 288 such slips, 14 took burrs off with the allowance for a tap at 800×390, 7 with that at 390×800, and 2 with that at 1366×768.

### For the owner to decide

- **In a walk, Put back refunds nothing,** which is README.md's open question. On the Gap, S and then B leaves all 4 burrs on, with 25 of the 30 mm and 1 of the 5 picks spent. So one mistaken pull still uses up most of the wool, though the ticket says "as if it had never been made".
- **A lost walk's result still hides burrs at other sizes.** At 390×800 it covers 2 of the Gap's 4, as README.md warns. It also covers most of one of the Thicket's at 1366×768, which README.md didn't mention.
- **Leaving the tab stops a button's move for good.** On the Gap, press S, switch tabs 0.3 seconds later, and come back. The burr is still on, the hand is empty, and the pick is spent.
- **One unreadable best hides them all.** With a good entry for the Gap and a damaged one for the Stile, every hedge says "No win yet". I found no way for the page to write such an entry itself.

### What else I tried, and found sound

- **On the rules:** 60 sittings of rough play, in walks and with the whole hedge thrown, dragging far off the stage. None panicked, and each came to rest with no burr in the arm or in midair. In 282 retries of Press, Pull straight and Roll off, Put back restored the catches and loops, and the move ended with the same burrs and cards. Still taps and holds on each burr of each hedge changed no catch.
- **In Chromium:** Put back twice, in Slow motion, behind the hedges' dialog and after a win; Enter in the lens during a move; R held through a whole walk; a burr stuck out of sight, which R took off; full, damaged and huge storage; and 80 random steps.
- **Layout:** free play, a walk, a loss and a win, on a touch screen. The buttons are in sight and apart at the ticket's four sizes, and at 667×375 and 1024×768. At 320×568, which no ticket names, one is out of sight during a walk.

I didn't listen to the sound, or try a real phone or another browser.

## 2027-01-09, a second look (4da75c7)

Two more bugs, both seen on the built page in Chromium. The code hasn't changed since the review above, so its bug still stands. "The pressed page" is the ticket's, whose top burr has 19 catches.

### Bug: a burr that's taken off in two strokes gets only the last stroke's figures, or no card

**Input.** On the pressed page at 1366×768, take the top burr, at (648, 282). Drag it 45 to the right and 6 up over a second, hold it for half a second, and let go. It has 2 catches left. Wait a second, take it again, and drag it on, 280 to the right and 40 up, until it's off.

**The right answer.** The Rolling peel card says that 19 hooks were freed, and gives the greatest force of the whole peel. README.md says that "the figures cover the work since the burr or its clump last caught a loop", and this burr caught none between the press and coming off, which I checked at every step on the rules. In one stroke, the card says 0.27 N and 19 hooks.

**What the page did.** The card said 0.05 N and "freed 2 hooks", though the loops left standing had gone from 3 to 22. That's a fifth of the force, in the page's main comparison.

It shows in other ways too:
- **No card at all.** With a first stroke of 55 to the right and 8 up, 1 catch is left. After the second stroke the card is still empty, and the peel doesn't count as tried, though all 19 hooks were peeled off.
- **With the buttons.** On the pressed page, press R, click the hedge's leaves 0.9 seconds later to move the lens, wait a second, and press R again. The card said 0.06 N and 2 hooks, where R alone gives 0.23 N and 19.

### Bug: after the browser resets its graphics, the picture stays broken, and shows catches that have gone

**Input.** Open a fresh page at 1000×600, in a Chromium whose canvases are drawn by its GPU process. Have that process restart, as it does when a graphics driver resets. I sent DevTools' `Browser.crashGpuProcess`, with SwiftShader standing in for a GPU (`--use-gl=angle --use-angle=swiftshader --enable-unsafe-swiftshader --ignore-gpu-blocklist --enable-gpu-rasterization`). Both canvases get `contextlost` and then `contextrestored`. Then press S, and wait for the burr to fall.

**The right answer.** The page looks as it did before, and with no catches counted, no beads show. SPEC.md says that "the count of catches matches those drawn".

**What the page did.** The hedge, the mitten and the stitches vanished from the stage, and every burr became a black ball with no hooks. Each frame was painted over the last, so the pull left a trail of gold rings. With the count at 0, the lens still showed over a dozen beads, on stretched fibers. Start over doesn't mend it. Making the window 2 pixels wider mended the stage, but not the lens.

### For the owner to decide

- **Near other burrs, a real removal often fills no card.** On the Thicket, tap the burr at (986, 495) and press S. Its own 4 loops let go, 13 mm of wool is drawn out, and it comes off, yet both cards stay empty, since its neighbor was the last thing that held it. README.md excepts a burr that's "only torn from its clump", which a player wouldn't take to mean this one. Over 39 seeds with up to six throws, S and R took off 407 burrs that held wool, and 56 went unnoted, by that exception or the other two.
- **Moving the lens with a pointer ends a button's move.** On the Gap, press S, and 0.3 seconds later click the leaves. The burr stays on, and the pick is spent. The arrow keys move the lens without ending the move.
- **On a touch screen, the first drag is silent.** If a pull is the first thing that the player does, its 7 hooks start no tick, though Sound shows as on. The second pull ticks. Browsers hold sound back until a finger lifts, but README.md promises a tick for each hook.
- **In a small, nearly square window the stage can vanish.** At 500×490 it has no height, and three to five buttons are out of sight. At 600×500 it's 280×200. No ticket names these sizes.

### What else I tried, and found sound

- **Press:** 204 burrs that held wool, lone and in clumps, and every burr of each hedge. None was knocked off, nor was one by 12 presses in a row, or by Press taking over from a pull or a roll.
- **The pointer, on the rules:** 516 wobbly drags, away from the arm and along it, never filled the wrong card. All 33 flicks from the stalks stuck.
- **Start over:** in 1,500 seeds, S or R alone always cleared the sleeve. One of them opened with only 2 burrs on it.
- **Layout:** each of the six hints, the hedges' dialog and a win that couldn't be saved, at 16 sizes. At the ticket's four, every button is in sight, uncovered and apart. Both canvases keep a steady size at pixel ratios of 1.25, 2 and 3.
- **The browser:** Caps Lock; real audio nodes, which start once for each hook; no audio at all; storage that's denied; and storage that's full and then freed, where the next win saves the earlier best too. With all 14 burrs on the sleeve, the page kept to 60 frames a second at 1366×768.

I didn't listen to the sound, or try a real phone, a real GPU or another browser.
