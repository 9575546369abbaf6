# Reviews

## 2027-01-08, of f903c27

Three bugs were found. Each begins with a setting that's typed and not yet entered, and none happens if
Enter is pressed first. Each was seen in the built page, in Chromium, whose touch screen was emulated.

### Bugs, worst first

Each starts on a fresh page, after one toss on felt at 2.400 m/s and 2000°/s, called heads, has landed.

**1. On a touch screen, a toss uses a typed setting that the player has since replaced, and can cost the
streak.**

- Input: at 390 by 800, tap the speed field and type 1.2, without Enter. Drag the speed slider a little
  to the right with a finger, until the readout is "2.536 m/s, 2000°/s: Heads". Tap "Toss".
- Right answer: the field follows the slider, the coin is thrown at 2.536 m/s and lands heads, and the
  streak stays at 1. That was the last choice, and the README says that a toss starts with the chosen
  settings, and that the readout gives the aim.
- What it did: the field went on reading "1.2" while the slider and the readout gave 2.536. The coin was
  thrown at 1.200 m/s and landed tails. That wrong call was saved, and the streak went from 1/3 to 0/3.
  Spin does the same: typed as 1000 and dragged to 2910, it was thrown at 1000.

**2. On a zoomed map, a click aims far from what the readout showed.**

- Input: at 1280 by 800, click "Zoom in" once. Type a speed of 3.5, without Enter. Put the mouse on the
  dot in the middle of the map, where the readout is "2.400 m/s, 2000°/s: Heads". Click without moving.
- Right answer: the fields read 2.400 and 2000. The ticket's "Must hold" is that a click aims at exactly
  the settings that the readout showed for that spot.
- What it did: the map jumped as the button went down, and the fields read 3.200 and 2000, which was
  neither shown nor typed. With three zooms and 1.2 typed, a click on "2.285 m/s, 2073°/s: Heads" aimed
  at 1.085 and 2073. On the whole map, the click was right.

**3. A click on the slider, or a tap on the dot that's aimed at, is lost.**

- Input: type a speed of 1.2, without Enter. Then either click the speed slider's track four fifths of
  the way along, with a mouse that stays still, or tap the dot on the map with a finger.
- Right answer: the speed is 3.395 after that click, as it is when Enter was pressed first, and 2.400
  after that tap. Each is the player's last choice, and a tap elsewhere on the map does replace what was
  typed.
- What it did: the speed was 1.200 both times.

### For the owner to decide

- **Should one toss that breaks the save's JSON cost all the others?** In a save of three, the middle
  speed was changed to `0200`, or removed to leave `"speed":,`. The page started fresh and said so, and
  both sound tosses were gone from play. The README allows that for a save that isn't a list, but you
  also asked that a damaged toss never cost a readable one.

You've already accepted that two windows whose coins land together may lose a toss. When ten such pairs
were forced, each lost one.

### What else was tried, with no bug found

- 208 random clicks on the map after zooms, drags, scrolls and landings, at three window sizes and pixel
  densities. Each aimed at what the readout showed, and all 151 faces that it gave matched a toss there.
- 484 coins of Wild handfuls on stone, which landed in the browser as they do in native code.
- Odd text in the fields, a held Enter, keys behind the "Start over?" dialog, two mouse buttons at once,
  and a press on "Skip to the end" while a landing stalls the page.
- 22 odd or damaged saves, storage that's full or blocked, starting over while another window's coin is
  in the air, and leaving in midair and coming back after another window has tossed.
- 1,000 saved tosses, and 1,000 saved handfuls. Each opened in under 2 s, and the whole stone map took
  15 s to finish. The page fitted 1280 by 800, and a phone 320 px wide.

No real phone, screen reader or other browser was tried.

### What the proofs leave out

Slips were planted in a scratch copy. `stet prove` refused a save from a task, a mouse move that lands
the coin, and a toss that's recorded with another call. It passed with all of these, so none is ruled
out by a proof:

- Saving a toss wipes the earlier ones, or saves it twice.
- Catching up with the save gives a streak of 9 for a wrong call.
- The speed control sets the spin.
- "Skip to the end" throws another toss.
- A task lands the coin whenever the mouse moves over the map.
