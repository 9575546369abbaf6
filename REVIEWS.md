# Reviews

Bugs 1 to 4 below have since been fixed, and a phone now shows its toss. The owner has accepted the rest,
which README.md gives as known limits.

## 2027-01-08, of f903c27

Three bugs were found. Each begins with a setting that's typed and not yet entered, and none happens if
Enter is pressed first. Each was seen in the built page, in Chromium, whose touch screen was emulated.

### Bugs, worst first

Each starts on a fresh page, after one toss on felt at 2.400 m/s and 2000°/s, called heads, has landed.

**1. On a touch screen, a toss uses a typed setting that the player has since replaced, and can cost the
streak.**

- Input: at 390 by 800, tap the speed field and type 1.2, without Enter. Drag the speed slider a little
  to the right with a finger, until the readout is "2.536 m/s, 2000°/s: Heads". Tap "Toss".
- Right answer: the field follows the slider, the coin is thrown at 2.536 m/s and lands heads, and the
  streak stays at 1. That was the last choice, and the README says that a toss starts with the chosen
  settings, and that the readout gives the aim.
- What it did: the field went on reading "1.2" while the slider and the readout gave 2.536. The coin was
  thrown at 1.200 m/s and landed tails. That wrong call was saved, and the streak went from 1/3 to 0/3.
  Spin does the same: typed as 1000 and dragged to 2910, it was thrown at 1000.

**2. On a zoomed map, a click aims far from what the readout showed.**

- Input: at 1280 by 800, click "Zoom in" once. Type a speed of 3.5, without Enter. Put the mouse on the
  dot in the middle of the map, where the readout is "2.400 m/s, 2000°/s: Heads". Click without moving.
- Right answer: the fields read 2.400 and 2000. The ticket's "Must hold" is that a click aims at exactly
  the settings that the readout showed for that spot.
- What it did: the map jumped as the button went down, and the fields read 3.200 and 2000, which was
  neither shown nor typed. With three zooms and 1.2 typed, a click on "2.285 m/s, 2073°/s: Heads" aimed
  at 1.085 and 2073. On the whole map, the click was right.

**3. A click on the slider, or a tap on the dot that's aimed at, is lost.**

- Input: type a speed of 1.2, without Enter. Then either click the speed slider's track four fifths of
  the way along, with a mouse that stays still, or tap the dot on the map with a finger.
- Right answer: the speed is 3.395 after that click, as it is when Enter was pressed first, and 2.400
  after that tap. Each is the player's last choice, and a tap elsewhere on the map does replace what was
  typed.
- What it did: the speed was 1.200 both times.

### For the owner to decide

- **Should one toss that breaks the save's JSON cost all the others?** In a save of three, the middle
  speed was changed to `0200`, or removed to leave `"speed":,`. The page started fresh and said so, and
  both sound tosses were gone from play. The README allows that for a save that isn't a list, but you
  also asked that a damaged toss never cost a readable one.

You've already accepted that two windows whose coins land together may lose a toss. When ten such pairs
were forced, each lost one.

### What else was tried, with no bug found

- 208 random clicks on the map after zooms, drags, scrolls and landings, at three window sizes and pixel
  densities. Each aimed at what the readout showed, and all 151 faces that it gave matched a toss there.
- 484 coins of Wild handfuls on stone, which landed in the browser as they do in native code.
- Odd text in the fields, a held Enter, keys behind the "Start over?" dialog, two mouse buttons at once,
  and a press on "Skip to the end" while a landing stalls the page.
- 22 odd or damaged saves, storage that's full or blocked, starting over while another window's coin is
  in the air, and leaving in midair and coming back after another window has tossed.
- 1,000 saved tosses, and 1,000 saved handfuls. Each opened in under 2 s, and the whole stone map took
  15 s to finish. The page fitted 1280 by 800, and a phone 320 px wide.

No real phone, screen reader or other browser was tried.

### What the proofs leave out

Slips were planted in a scratch copy. `stet prove` refused a save from a task, a mouse move that lands
the coin, and a toss that's recorded with another call. It passed with all of these, so none is ruled
out by a proof:

- Saving a toss wipes the earlier ones, or saves it twice.
- Catching up with the save gives a streak of 9 for a wrong call.
- The speed control sets the spin.
- "Skip to the end" throws another toss.
- A task lands the coin whenever the mouse moves over the map.

## 2027-01-08, of 3e08584

Four more bugs were found, of which the last three are small. None loses a toss or changes a result.
Each was seen in the released page, in Chromium. The code hasn't changed, so bugs 1 to 3 are still open,
and the numbers go on from there.

### Bugs, worst first

**4. After the browser resets its graphics, the coin has no faces until a reload.**

- Input: with accelerated canvases, open a save with one toss on felt at 2.400 m/s and 2000°/s, called
  heads. Restart the GPU process, as a driver's reset would. Here that was forced by DevTools'
  `Browser.crashGpuProcess`, with `--use-angle=swiftshader --ignore-gpu-blocklist`. Wait, and then toss.
- Right answer: the page is drawn as before, since the browser gave its canvases back and sent
  `contextrestored`. The spec has the player watch a coin settle on felt, wood or stone.
- What it did: the stage and the map were blank six seconds later, with no message. The toss brought the
  map back, but the coin was only the near half of a rim, with no face and no felt under it. It still had
  no face after "Start over" and a toss on wood. A reload mended it.

**5. At 1280 by 800, the page scrolls if the window was smaller before.**

- Input: with scrollbars that take up room, open a fresh page at 1280 by 800. Narrow the window to 1000,
  and widen it to 1280 again. A height of 600 and back does the same.
- Right answer: it fits as it did at first. The ticket says "At 1280 by 800 the page still fits without
  scrolling".
- What it did: the page was 811 px high, where it had been 796, and kept its scrollbar until a reload.
  The badge of "Call three in a row" had dropped to a line of its own. Only the bottom margin was out of
  view.

**6. The map says that a quarter is charted, and "Chart a quarter" isn't met.**

- Input: on a fresh page, make four tosses on felt: 2.400 and 2000, called heads; 1.200 and 2000, called
  tails; 2.900 and 3600, called heads; 3.900 and 3800, called tails.
- Right answer: the two agree on whether a quarter has been reached. The page's own measure is 24.97%.
- What it did: it showed "25.0% charted", just above the unticked challenge, whose badge read "24%".

**7. "The map couldn't be computed" stays under a map that has been.**

- Input: open a fresh page, lose the connection, and toss at 2.400 and 2000, called heads. The message
  shows, rightly. Reconnect, start over, and toss at 1.200 and 2000, called tails.
- Right answer: the message goes, and the count of simulated tosses is back.
- What it did: the patch had its stripes, and the red "The map couldn't be computed. Try reloading."
  stayed in place of the count.

### For the owner to decide

- **Should a phone show the toss when "Toss" is tapped?** With that button at the very bottom of the
  screen, the verdict was wholly off the top at 320 by 568, 360 by 640, 375 by 667 and 390 by 664. Held
  sideways at 915 by 412, only the bottom 30 px of the stage showed, so the player sees neither the coin
  nor the result without scrolling. At 390 by 800 it all fits.
- **Should the map try again when the connection is back?** After the first toss of bug 7, with no
  starting over, patches were still empty 35 s after reconnecting, even a new one on stone. The page does
  say to reload.
- **Should high contrast be supported?** With forced colors, the tray's edges are empty squares, and the
  map's key loses its swatches, so it no longer says which color is which.
- **Is dragging fast enough at 1,000 tosses?** You've accepted the page's speed there, but the README
  gives only the landing's stall. With right calls on one map, drawn without a GPU, a step of a drag took
  about 0.06 s at 100 tosses, 0.08 s at 300 and 0.3 s at 1,000.

### What else was tried, with no bug found

- 3,759 random steps by mouse, key and emulated touch, with 590 throws, and with pinches, dialogs, reloads
  and starting over. The save, tally, streak, percentage and readout matched a separate model of the
  scoring. A tap just after a fast swipe on the map is lost, but a bare page loses it too.
- 9,488 squares of fully zoomed maps, on all three surfaces, in three corners and at four pixel
  densities. Each had the color of its own toss.
- 1.4 million random tosses in the page's JavaScript. All ended, and none of the 8,422 edges fell when it
  was stepped for 3 s more. Each had crept to a lean of about 0.9° by then, and two that were stepped for
  a minute reached 7°. The page never runs those steps.
- Nine more odd entries in a save, such as a repeated field and 3,000 nested lists. None cost another toss.
- Going back to the page, fast repeated clicks, shortcuts with the focus on five kinds of control, and a
  mouse that leaves the map behind a dialog.

No real phone, GPU, screen reader or other browser was tried.
