# Reviews

## 2027-01-09, of commit 4d18fe4

"51/21" is shelf 51, place 21. All of this was seen in the built site, in Chromium.

### Bugs, worst first

The first two need the browser's storage to be full or nearly so, which is rare. Anyone can meet the
third.

1. **An offer in a second tab throws away a day that can't be saved.**
   - Input: open two tabs on an ordinary customer with no offers. Fill localStorage under another key,
     leaving room for 400 characters, which holds a search and the book but not a day. In tab A, start
     a day and play on under its warning. Mine reached the third customer, with 35 coins. Tab B still
     shows the ordinary customer. Offer 9/9 there. Reload nothing.
   - Right: A's day goes on. The ticket says that a day that can't be saved plays on, and README.md
     that a second tab never changes the wanted pair or takes back an offer. The warning speaks only
     of a reload.
   - Seen: A drops to B's ordinary customer at once, and its warning goes. The day and its takings are
     gone, with no summary, no best day and no word of why.
2. **A reload counts one sale twice in the book, if the book could be saved and the day couldn't.**
   - Input: with six sales in the book, start a day in which Mrs. Okafor wants 85/89 and Captain Pike
     12/70. Fill localStorage to its last character. Offer her 1/50, 2/50 and 85/89, and then sell him
     12/70. The book says 8 sold. Reload, and she's back, wanting the same pair. Offer 85/89.
   - Right: the book has her sale once, so it says no more than 8. README.md lets such a reload give
     back patience, but says that a reload never counts a sale twice.
   - Seen: "9 sold".
3. **A reload turns the dimming back on, and gives away the pairs that fit.**
   - Input: in ordinary play, with a customer who wants 85/89, turn off "Dim the pairs that are ruled
     out". Offer 51/21, 58/18, 90/25, 87/41 and 88/43. The wall is fully lit, with no rings. Reload.
   - Right: the same wall. README.md says that after a reload "the lights are as they were".
   - Seen: the switch is on, and the wall is dark but for the 21 pairs that fit, 19 of them ringed.
     A player who chose to search without that help can't unsee it.

### For the owner to decide

README.md names each of these, and each happens as it says.

- **Sales can go missing from the book for good.** Tab A couldn't save the book at the first sale, B
  made the second, and A the third once there was room. A said "2 sold" and B "1 sold". A went on
  warning, and after its reload the book had one of the three.
- **A reload gives back patience that wasn't saved.** Captain Pike went from 12 back to 14, wanting the
  same pair, so the two remarks were free.
- **A remark on the toe can go against the pictures.** For 85/89, the sandal at 92/45 gets "a pointier
  toe", yet the wanted pair's tip looks the blunter. That can cost points to someone who goes by eye.
- **A day from before the gaps can sell one pair twice.** With two customers who want 85/89, it's back
  on its shelf for the later one, who pays for it too. This is README.md's open question.

### What else was tried, with nothing wrong

- Sixteen days, of about 1,000 random moves in two real tabs, against a model written for this review:
  remarks, counts, N, the lamp, patience, pay, gaps, the book and the best day, with reloads and early
  closings among them. All 10,000 places were read from the gauges, and all differ.
- Two tabs moving in the same instant: two offers, an offer and the lamp, the lamp twice, one sale
  twice, and the last point. Coming back by the Back button after another tab had played on.
- Doing things twice: clicks, taps and Enter on the offer button, clicks and taps on "Close the shop",
  and Escape on the summary. Slow and shaky clicks, and L with Caps Lock, with Ctrl and under a dialog.
- The wall after the lamp goes out, which matches a fresh load in every pixel. Cards in all four
  corners on a phone. What has to be in view at both sizes, with the warning and without. Resizing,
  other screen densities, and memory after taking hold of every pair.

## 2027-01-09, a second review, of commit 5378b31

This one looks where the first didn't. The code is the same, so the first one's bugs still stand. All
of this was seen in the built site, in Chromium, with touch and display settings emulated.

### Bugs, worst first

None loses saved work. The first costs a point, and the other two hide what the player needs to read.

1. **After a scroll or a resize under a still mouse, a click offers a pair that the counter doesn't show.**
   - Input: in a window of 960 by 1000, start a day in which Mrs. Okafor wants 85/89. Reach 85/89 by
     the keys, and rest the mouse on it. Press Space or Page Down, as if to see the bottom of the
     counter, which scrolls the page by 110 pixels. Click without moving the mouse.
   - Right: the counter names the pair that a click would offer. Its prompt says so, and so does the
     tested claim in clerk.stet.
   - Seen: a second after the scroll, it still says "Navy flats", "Shelf 85, place 89" and "Click to
     offer this pair". The click offers the tangerine sandals at 93/89, and her patience goes from 15
     to 14. A resize does it too. With the mouse on 51/51, going from 1366 by 650 to 1366 by 768 leaves
     51/51 on the counter, and a click offers 50/51.
2. **In a high-contrast theme, all six gauges are blank.**
   - Input: turn on forced colors, as a Windows contrast theme does, either dark or light. In a day
     in which Captain Pike wants 12/70, offer him 70/30 and 32/82.
   - Right: the gauges show the pair in hand and the steps that are left. README.md says that they
     always work, and the ticket calls them the player's guide while the lamp is out.
   - Seen: there's nothing between "low" and "tall", or on any other gauge: no steps and no dot. The
     line below still says "The dot is the pair in hand". The rest of the counter can be read.
3. **The warning before closing early is faint, and runs into its heading.**
   - Input: start a day, and press "Close early", at 1366 by 650 or at 390 by 800. Everyone meets this.
   - Right: "Unfinished customers will pay nothing." is as easy to read as the other dialogs' words.
     It's the only warning before a step that can't be undone.
   - Seen: it's pale gray on cream, at a contrast of 2.2 to 1, where 4.5 is the usual least. Its line
     starts 8 pixels inside the heading's, so the tails of "Close the shop early?" touch its letters.

### For the owner to decide

Each of these is as README.md says or allows.

- **A doubled Enter can waste a point, and the lamp with it.** Tab to "Light the lamp", and press Enter
  twice, about 0.1 seconds apart. The second offers the pair in hand, so Captain Pike goes from 14 to 12
  and the lamp is out again. Two on "Stay open" also make an offer. "Serve the next" guards against this.
- **"More open" can lead from a low shoe to a boot.** README.md says that no test compares such cuts.
  For 66/8, an ankle boot with slits, the low slip-on at 21/100 gets "much more open", though the boot
  covers far more of the foot. The gauges are right, and the help doesn't say what the cut means.
- **On a phone, the remark can hide rings.** At 390 by 800, with a customer who wants 76/41, refusals of
  87/90, 51/38, 63/26, 35/24, 74/77 and 78/48 leave three rings wholly under it, until another pair is
  in hand. Some ring was covered in 2 of 25 searches there, and in none of 24 at 1366 by 650.

### What else was tried, with nothing wrong

- About 1,400 random clicks, taps, keys and turns of the wheel, while the window changed between 200 by
  200 and 2560 by 1300. The page raised no error, and the patience shown matched what was saved.
- Pinching, a tap with two fingers, and dragging into each corner. Double clicks and taps on the last
  point and on "Next customer". Taps outside a dialog, over the lamp and the offer button.
- A receipt that opens over the help or over "Close early". Holding Enter through a sale, and the keys
  after the focused button has gone.
- Phones on their side and down to 320 pixels wide, dark mode, and a page served without HTTPS.
- Two tabs that start a day, call the next customer or leave the summary in the same instant. They
  always ended up agreeing. A frozen tab that woke after another's sale kept both sales in the book.
- A book in its first format, which carries on, and one that's cut short, which is set aside.
- The fisheye's formula, worked out separately for 196 lenses, folds no place. The known limit on the
  heel, from 66/33 to 67/40, is as small as README.md says.
