# Reviews

## 2027-01-08, of commit 4c325ad

### What I tried

All of it was on the built page, in Chromium.

- 212 random sessions on a controlled clock, against an exact model written apart from the page. They mixed one and two parts, sloppy taps, typed tempos, delays, Stop, wipes and Climb. Every headline, tally, streak and count of clean turns agreed, over 9,697 taps and 332 steps up.
- Mouse, keyboard and touch events, at 1280 by 800 and 390 by 800: both the crank and the slider, the help, and keys held while a control is removed or disabled.
- The recorded sound: a five-note chord, a pause in the sound, and climbing by ear with a delay of 180 ms.
- Odd addresses and delays, a jump of 30 days at top speed, and 5,000 taps in each part.

I had no real phone or headphones.

### Bugs, worst first

Times are in ms from a starting line.

**1. On a phone, scrolling counts as a tap, and can erase her marks.**
- Input: on a touch screen 390 by 800, open 3:4 and take over Strawberry. Tap its plate about 190 ms after each of eight cuts, and wait three seconds. The report says Late 8 and "you were 196 ms off on average. You tend to drag." The report and Headphone delay are both below the screen, so swipe up to reach them, starting on the plate.
- Right answer: the page scrolls, and the eight marks stay. README.md says that marks stay until her next tap, and the ticket has her correct them "without tapping again".
- What it did: it scrolled, and recorded a tap. That ended a rest, so the eight marks were gone. The report said Early 1 and "you were 163 ms off on average. You tend to rush." That's the figure that the help tells her to type. Setting 180 then gave Late 1, and not On time 8. A swipe that starts on the still plate does the same.

**2. After Climb has stepped up, typing the tempo that's in force can lose her clean turns.**
- Input: open 3:4, take over Strawberry, and switch Climb on. Tap cleanly through two steps and three more turns, to 128 bpm and "Clean turns: 3 of 4." Type 128 for Strawberry, and press Enter.
- Right answer: still "Clean turns: 3 of 4." README.md says that typing the tempo that's already in force changes nothing.
- What it did: "Clean turns: 0 of 4.", at the same 96 and 128 bpm. It also happens on Blueberry at 64, one step up from 60. It doesn't on Strawberry at 124.

**3. A pointer that's held on her own part holds no fork after a recipe.** This one is slight.
- Input: open 3:4, and take over Strawberry. Hold the mouse down on its turning plate, pick Major by the keyboard, and press Escape.
- Right answer: S's fork is down until she lets go. README.md says so of any "key or pointer that's held while you pick a recipe".
- What it did: no fork was down. If Strawberry isn't her part, its fork does stay down.

### For the owner to decide

These look deliberate, but could mislead a player.

1. **The help's way to find the delay fails on ordinary parts.** It says "take a slow part", but not how slow. With headphones 200 ms late, Kiwi in Major reads "133 ms early" and "You tend to rush". With 300 ms, the opening Strawberry reads "200 ms early". Should the help name a tempo? Under 60 bpm suits every delay up to 500 ms.
2. **With a delay, a tap just after Stop is dropped, and its cut is then missed.** Set 180 on the opening Strawberry, tap at 2180 and 2680, stop at 3100, and tap at 3180 for the click from 3000. Type 120, and tap the next cut. She has Missed 1 and a broken streak, though she answered every click. Should that tap count as made at 3000?
3. **Climb restarts from the turn that's drawn, and not the one that she hears.** Set 180, and switch Climb on at 2100, before she hears the line at 2180. Four clean turns from that line give only "Clean turns: 3 of 4." Should the first one count?

Two more gaps that README.md names are as it says. A step up that falls due in a hidden tab is lost after another turn. And behind a 200 ms delay that the browser knows of, an accurate tap just after a change from 120 to 60 bpm read about 160 ms late. The owner has already accepted that one.

## 2027-01-08, a second review, of commit e2b1765

The code hasn't changed since the review above, so its three bugs still stand. I looked where it didn't.

### What I tried

All of it was on the built page, in Chromium.

- Taps against the recorded sound, with the processor slowed 4 to 20 times, with audio buffers of 10 to 183 ms, and at 16, 44.1 and 96 kHz. Only the slow processor misjudged them.
- 2,312 random steps by mouse and keyboard, against a separate model of the forks, pins, parts, address, slices drawn and ratios listed. It differed only over Escape, which is question 1.
- The recorded notes of ten chords, with every recipe but Major, and with 1:16, 15:16 and 4:4:4. Each had all its notes. Typed tempos of 20, 60 and 480 bpm were heard to within 0.03 bpm.
- 18 screen sizes from 320 by 568 to 1920 by 950, phones on their side, dark mode and forced colors.
- Holding a pancake while another finger cranks, double clicks, opening the help during a hold, leaving and coming Back, and a Russian keyboard.

I had no real phone. The slow processor, touch and the Russian keys were emulated.

### Bugs, worst first

**1. On a very slow device, every tap can be misjudged by hundreds of ms, with no warning.**
- Input: at 390 by 800, open `?slices=4-6-9-10-15`, and slow the processor 8 or 10 times (DevTools' `Emulation.setCPUThrottlingRate`). Here that left about ten frames a second. Take over Blueberry, type 40 for it, press Escape, and pin it. Then tap A 150 ms after each of eight clicks, timed by the sound as `ear.tapLate` in test/support/ear.js does.
- Right answer: about "150 ms late". README.md says that a tap is timed against what's heard, even between two frames. Neither of its known limits applies, since the browser knew its delay and the speed had been steady for over three seconds.
- What it did: in one run all eight taps read 586 to 597 ms early, and in another all read 389 to 404 ms late. In a third, on `?slices=4-3`, five read about 605 ms early before it came right. That's three runs of nine, so try it several times. Slowed 6 times or less, every run was right to 15 ms.
- If you reproduce it, record only when each click begins. The tests' recorder posts every block of sound, which slows the page further.

**2. At 320 wide, one pancake's + can take a slice from the next.** This one is slight.
- Input: on a touch screen 320 wide, open 4:5:6. Touch Blueberry's + button 6 px inside its right edge.
- Right answer: 5:5:6, since that's the button that adds a slice to Blueberry.
- What it did: 4:4:6. Strawberry's − covers a quarter of that button. At 360 wide they're apart.

### For the owner to decide

1. **Escape often needs two presses to unpin.** Click Pin on Blueberry, press C, and press Escape. The fork stays pinned, and the sound goes on. Pressing C brought up Pin's tooltip, which stays though the mouse has left, and Escape only closed that. S does the same, and so does resting the mouse on Pin. The help says that Escape unpins every fork. Should it do both at once?
2. **In a middle-sized window, her verdict can be off the screen.** Open 3:4 at 960 by 700, and take over Blueberry. Its headline is below the screen, and it isn't repeated under the hint, as it is up to 800 wide. At 820 or 900 by 700, the same happens to Strawberry's when she has both parts. At 1000 by 700 they all show. Should the verdicts be repeated in these windows too?
3. **On a Russian keyboard, a fork's key works, but C, B, X and M do nothing.** The forks go by where the keys are, and the shortcuts don't. Should they?
