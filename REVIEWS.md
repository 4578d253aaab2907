# Reviews

## 2027-01-09, of commit 4d18fe4

"51/21" is shelf 51, place 21. All of this was seen in the built site, in Chromium.

### Bugs, worst first

The first two need the browser's storage to be full or nearly so, which is rare. Anyone can meet the
third.

1. **An offer in a second tab throws away a day that can't be saved.**
   - Input: open two tabs on an ordinary customer with no offers. Fill localStorage under another key,
     leaving room for 400 characters, which holds a search and the book but not a day. In tab A, start
     a day and play on under its warning. Mine reached the third customer, with 35 coins. Tab B still
     shows the ordinary customer. Offer 9/9 there. Reload nothing.
   - Right: A's day goes on. The ticket says that a day that can't be saved plays on, and README.md
     that a second tab never changes the wanted pair or takes back an offer. The warning speaks only
     of a reload.
   - Seen: A drops to B's ordinary customer at once, and its warning goes. The day and its takings are
     gone, with no summary, no best day and no word of why.
2. **A reload counts one sale twice in the book, if the book could be saved and the day couldn't.**
   - Input: with six sales in the book, start a day in which Mrs. Okafor wants 85/89 and Captain Pike
     12/70. Fill localStorage to its last character. Offer her 1/50, 2/50 and 85/89, and then sell him
     12/70. The book says 8 sold. Reload, and she's back, wanting the same pair. Offer 85/89.
   - Right: the book has her sale once, so it says no more than 8. README.md lets such a reload give
     back patience, but says that a reload never counts a sale twice.
   - Seen: "9 sold".
3. **A reload turns the dimming back on, and gives away the pairs that fit.**
   - Input: in ordinary play, with a customer who wants 85/89, turn off "Dim the pairs that are ruled
     out". Offer 51/21, 58/18, 90/25, 87/41 and 88/43. The wall is fully lit, with no rings. Reload.
   - Right: the same wall. README.md says that after a reload "the lights are as they were".
   - Seen: the switch is on, and the wall is dark but for the 21 pairs that fit, 19 of them ringed.
     A player who chose to search without that help can't unsee it.

### For the owner to decide

README.md names each of these, and each happens as it says.

- **Sales can go missing from the book for good.** Tab A couldn't save the book at the first sale, B
  made the second, and A the third once there was room. A said "2 sold" and B "1 sold". A went on
  warning, and after its reload the book had one of the three.
- **A reload gives back patience that wasn't saved.** Captain Pike went from 12 back to 14, wanting the
  same pair, so the two remarks were free.
- **A remark on the toe can go against the pictures.** For 85/89, the sandal at 92/45 gets "a pointier
  toe", yet the wanted pair's tip looks the blunter. That can cost points to someone who goes by eye.
- **A day from before the gaps can sell one pair twice.** With two customers who want 85/89, it's back
  on its shelf for the later one, who pays for it too. This is README.md's open question.

### What else was tried, with nothing wrong

- Sixteen days, of about 1,000 random moves in two real tabs, against a model written for this review:
  remarks, counts, N, the lamp, patience, pay, gaps, the book and the best day, with reloads and early
  closings among them. All 10,000 places were read from the gauges, and all differ.
- Two tabs moving in the same instant: two offers, an offer and the lamp, the lamp twice, one sale
  twice, and the last point. Coming back by the Back button after another tab had played on.
- Doing things twice: clicks, taps and Enter on the offer button, clicks and taps on "Close the shop",
  and Escape on the summary. Slow and shaky clicks, and L with Caps Lock, with Ctrl and under a dialog.
- The wall after the lamp goes out, which matches a fresh load in every pixel. Cards in all four
  corners on a phone. What has to be in view at both sizes, with the warning and without. Resizing,
  other screen densities, and memory after taking hold of every pair.
