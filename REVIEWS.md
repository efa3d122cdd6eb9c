# Reviews

## 2027-01-09, after Put back (d29944c)

One bug. "The notes" are this burr's catches, the burrs on the sleeve and the loops left standing. Places are in the world's units.

### Bug: a slip of the finger can take a burr off, and Put back doesn't take it back

**Input.** Open a fresh page at 800×390 on a touch screen, and wait 1.5 seconds. Put a finger on the burr under the cuff, at (947, 510). Slide it 10 pixels to the right, hold it for 0.3 seconds, and lift it. Wait 2 seconds, and press B.

**The right answer.** The burr is back on the sleeve with its 5 catches, or else it never came off. The ticket asks for Put back because "a slip of the finger spoils a clump". It counts a drag of a burr on the sleeve as a move, and leaves out only "a tap that only chooses". This touch did more than choose.

**What the page did.** The burr rolled off and fell, and the Rolling peel card noted 0.11 N and 5 hooks. The notes read 0, 2 and 6, and Put back was disabled, so B did nothing. A slide of 13 pixels makes the very same removal, and there B restores 5, 3 and 1.

It shows in other ways too:
- **B takes back an earlier move as well.** Press P and wait 2 seconds before that same slip. B then gives 7, 3 and 1, so the press is lost too. After a slide of 13 pixels it gives 5, 3 and 3, and the press stands.
- **With a mouse.** On a fresh page at 1366×768, push the top burr, at (641, 285), 11 pixels down and hold it for a second. Its catches go from 7 to 14 and a hint counts as tried, but Put back stays disabled.
- **Among clumps.** On the rules, with seeds 1 to 4 and six throws, I slid each stuck burr in eight directions, just short of a drag. Of 288 such slips, 14 took burrs off with the allowance for a tap at 800×390, 7 with that at 390×800, and 2 with that at 1366×768.

### For the owner to decide

- **In a walk, Put back refunds nothing,** which is README.md's open question. On the Gap, S and then B leaves all 4 burrs on, with 25 of the 30 mm and 1 of the 5 picks spent. So one mistaken pull still uses up most of the wool, though the ticket says "as if it had never been made".
- **A lost walk's result still hides burrs at other sizes.** At 390×800 it covers 2 of the Gap's 4, as README.md warns. It also covers most of one of the Thicket's at 1366×768, which README.md didn't mention.
- **Leaving the tab stops a button's move for good.** On the Gap, press S, switch tabs 0.3 seconds later, and come back. The burr is still on, the hand is empty, and the pick is spent.
- **One unreadable best hides them all.** With a good entry for the Gap and a damaged one for the Stile, every hedge says "No win yet". I found no way for the page to write such an entry itself.

### What else I tried, and found sound

- **On the rules:** 60 sittings of rough play, in walks and with the whole hedge thrown, dragging far off the stage. None panicked, and each came to rest with no burr in the arm or in midair. In 282 retries of Press, Pull straight and Roll off, Put back restored the catches and loops, and the move ended with the same burrs and cards. Still taps and holds on each burr of each hedge changed no catch.
- **In Chromium:** Put back twice, in Slow motion, behind the hedges' dialog and after a win; Enter in the lens during a move; R held through a whole walk; a burr stuck out of sight, which R took off; full, damaged and huge storage; and 80 random steps.
- **Layout:** free play, a walk, a loss and a win, on a touch screen. The buttons are in sight and apart at the ticket's four sizes, and at 667×375 and 1024×768. At 320×568, which no ticket names, one is out of sight during a walk.

I didn't listen to the sound, or try a real phone or another browser.
