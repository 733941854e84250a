# Reviews

## January 8, 2027, at 05d3d3b

I drove the built site in Chromium with real keys and clicks, and found six bugs. None has been mended.

These all held:
- A separate model of README.md's rules agreed with the page on the Trip lines of 250 random items, and on the Aisle's rank, count and bill for 120 random tags.
- Double clicks at a phone's and a desktop's width, odd names, numbers typed in English, German and French, and the largest and smallest entries.
- Broken backups, restoring twice, an unreadable book, and a purchase with the storage full.
- With 20,800 prices on 200 items, or 5,000 on one, every screen that I opened took under a second.

I didn't try two tabs at once, other browsers, opening without a signal, or a new release replacing an old one.

Below, today is March 1, 2027, and Butter is as in the ticket "Let the price steer the count": 1 lb a week, keeping for a year, with the next sale in 49 days. "The sale tag" is 1 lb for $3.00 at Alder, "On sale".

### Bugs, worst first

**1. A use-by date with a two-digit year is ignored, so she's told to buy more than will keep.**
- Input: with nothing at home, copy the sale tag, and type the use-by date as packages print it, 03/08/27. Press Record.
- Right: either "Buy 1", as for 03/08/2027, or no count and no purchase. SPEC.md forbids more than she can use, and README.md says that there's no count, and nothing is recorded, while the date is half typed or can't be read.
- Seen: the field gets a red outline, but the advice is "Buy 7", $21.00. Record goes through and clears the field, with the notice "Enter the year in full". The lot has no use-by date: "spoils Feb 29, 2028", 49 days of supply. In fact 6 of the 7 lb spoil on March 8.

**2. Two Undos, pressed oldest first, leave food in the pantry that was never there.**
- Input: the pantry has 5 lb. Copy the sale tag, type 1 as the packs at home, and record 6. On the Pantry screen, remove the 6 lb lot. Both toasts are showing. Press the purchase's Undo, and then the removal's.
- Right: 5 lb, since both changes were taken back. README.md says that an Undo takes back just its own change.
- Seen: 11 lb and 77 days of supply, which is more than there was at any point.
- Likewise with "Take out" in place of the removal (12 lb), and with no typed packs (1 lb, record 6, remove it, undo both: 7 lb). It also happens with two purchases: type 1 and record 6, then type 2 and record 5. Undoing the first gives 12 lb, though she has since said that she had 2 and bought 5. Undoing the second too leaves 12 lb.

**3. An earlier trip's packs at home and use-by date are used for today's tag.** This needs the page to stay open, with the same item last in the Aisle.
- Input: Butter keeps for 14 days, and the pantry has 2 lb. Copy the sale tag, type 2 as the packs at home, and press "Save price". On March 22 it has run out. Press its line on the Trip screen, enter 1 lb for $4.75, and record 1.
- Right: "Buy 1", and then a pantry of 1 lb. README.md says that the pantry never counts what's been used up or has spoiled.
- Seen: the 2 is still in its field, and the advice is "None needed. What's at home will last 14 days." After Record the pantry has 3 lb, with the 2 lb that's long gone dated March 22.
- Likewise, with Butter keeping for a year, record the sale tag with a use-by date of March 15. On March 15, press its Trip line and enter $4.75. It's "Skip it", though she has none, and the 2 that she records are left out of the pantry because their "use-by date has come". On a phone, the summary says "Skip it" while the old date is off the screen.

**4. "Even one would spoil" is said of packages that wouldn't.**
- Input: the pantry has 3 lb that keeps for a year. Copy the sale tag, with a use-by date of March 22.
- Right: "Buy 3", $9.00. README.md says that the lot that spoils first is used first, and that the count only falls short if one more would spoil. If the owner wants what's at home to be used first, the reason is still false.
- Seen: "Skip it. Even one would spoil before you finished it." Record 3 anyway, and the Pantry screen shows 6 lb, 42 days of supply, and nothing that will spoil.

**5. A purchase vanishes after the device's date has been put back.**
- Input: Butter keeps for 14 days, and has 0.25 lb in a pantry that was last changed on March 1. Correct the device's date to February 15. The sale tag gets "Buy 1". Record it.
- Right: the pantry has 1.25 lb, or else she's told that the lot isn't counted, as README.md says of one that has already spoiled.
- Seen: "1 pack of Butter added to your pantry", but the pantry still has just the 0.25 lb.

**6. Deleting a price and pressing Undo can change the sales.**
- Input: Tea is $3.00, "On sale", at Birch on January 4. It's noted twice at Alder on February 15, at $5.00 and then at $4.00, all for 1 lb. Delete the $5.00 price, and press Undo.
- Right: the page is as it was, with "about every 42 days. The next is due around Mar 29."
- Seen: the two rows have changed places, and it says "It takes two sales to learn when the next is due." In the same way, a Book card whose item has two prices on its last day switches to the other one.

### For the owner to decide

Each of these follows a written rule, or one that's left open, but could hurt a shopper.

- **Should an offer that she can't take lift a high price to "Lowest yet"?** If Butter keeps for 8 weeks, $8.99 at Birch gets "Buy 1". As "$8.99, or 10 for $25" it gets "Buy 7" at $8.99 each, $62.93, since 10 would spoil. That's the very bill that the ticket complained of, and the advice doesn't say why the offer was left.
- **Should the list quote a sale that's long over?** If Butter's only prices are $3.00 sales 142, 86 and 30 days ago, the list has "4 × 1 lb at $3.00", $12.00, with no word that it was a sale. At a shelf price of $4.50, the Aisle then says "High price" and "Buy 1", which is README.md's open question.
- **May the list and the Aisle give different counts for one tag?** At Alder, Butter was in $3.00 sales 142 and 86 days ago, $5.00 120, 100 and 70 days ago, and "$4.00, or 2 for $6" 30 days ago. The list says 4 at $4.00. Typing that tag begins a sale, so the Aisle says "Buy 8".
- **Should a usage that wipes out lots ask first, or have an Undo?** Rice has 10 lb from 30 days ago. Enter that it keeps for 2, and leave the list on "days", where it starts. The lot is gone without a word, and changing to "years" doesn't bring it back.
- **Should names that look the same be one name?** "Trader Joe's" and "Trader Joe’s", with the curly mark that phones type, are two stores, so a shrink from 18 oz to 15.5 oz between them is missed. A doubled space likewise makes a second item.
- **Three limits that the owner has already accepted still bite.** An "On sale" tag at Birch that's noted every other week cuts the sale tag's "Buy 7" to "Buy 2". A 1.05 lb piece of beef after a 1.2 lb one, at the same price per pound, is called "a hidden rise of 14%". A shrink from 16 oz to 14.5 oz is missed if 12 oz was noted in between.

## January 8, 2027, a second review, at bd99f0a

The code is as it was for the review above, so its six bugs stand. I drove the released site in Chromium, looked where that review didn't, and found three more bugs. None has been mended.

These all held:
- Two tabs saving in turn, including one that was frozen or brought back by Back. Killing the browser just after a save lost nothing.
- Replacing the release from before the pantry with this one, and then opening it with no signal or a weak one. It also opened from a server that gave only errors.
- A separate model of README.md's rules agreed with the page on 240 random items: each Book card's next sale and shrink, and the basket's costs in all three ranges. A day-by-day model agreed with the Pantry screen through 168 random lots, corrections, changes of usage and passing days.
- Dates typed key by key, fractions and symbols in the number fields, double taps on a touch screen, correcting a price in seven other locales, and three distant time zones near midnight.
- A backup that was replaced by another and restored ten days later gave the right pantry.

I didn't try other browsers, a real phone or a screen reader, and the model leaves out the loss to shrinking.

Today, Butter and "the sale tag" are as in the review above. The numbers go on from its bugs.

### Bugs, worst first

**7. Once the notice of a failed save is dismissed, later changes are lost without a word.** This needs a browser that can't store the book.
- Input: set Chromium to block sites from saving data, and press "Start my own book". Dismiss the notice "Your changes couldn't be saved on this device." Save a price for Tea, and add a lot of Butter on the Pantry screen.
- Right: she's told that these weren't saved, or a warning stays while anything is unsaved. The page mustn't show work as kept when it's about to be lost.
- Seen: no message at all. "Save price" leaves the form filled in, but the Book lists Tea. The lot's dialog closes, and the Pantry shows it as usual. After a reload, both are gone.
- Likewise with the storage full, over a minute after the notice was dismissed. There, restoring a backup of 3 items also fails without a word, while Settings says "This book has 3 items and 15 prices". A reload brings back the old book. It also happens beside an unreadable book of 26,000 prices. Of the changes that I tried, only Record still says that it failed.

**8. "I bought" forgets her own number, and Record puts the advised count in the pantry.**
- Input: with nothing at home, copy the sale tag, which gets "Buy 7". Type 2 in "I bought". Erase the price, type 2.99, and press Record.
- Right: a pantry of 2 lb. README.md says that the number follows the advice until she types her own. Her typed packs at home do outlast the same correction.
- Seen: the field goes back to 7, and the pantry has 7 lb and 49 days of supply. So the Trip won't list Butter when it really runs out.
- Likewise if she presses "Full history" and comes back (7 lb), or makes the offer a Bundle of 3 for $8 (9 lb). Typing over the price without erasing it keeps the 2.

**9. After a failed save, a tab stops saving even when there's room, if another tab has saved meanwhile.**
- Input: open two tabs with the storage full. In the first, save a price for a new item, which fails. Free some storage, and save another new item in the second tab. In the first, press "Save price" again, then note a third item and add a lot.
- Right: those are saved beside the second tab's, as when no save has failed. Or else she's told to reload first.
- Seen: every save in the first tab fails, and its Book lacks the second tab's item. A reload loses all three changes. If she had dismissed the notice, as in bug 7, she's told nothing.

### For the owner to decide

Each of these follows a written rule, or one that's left open, but could hurt a shopper.

- **Should the page notice when an older release has wiped the pantry?** Leave a tab open on the release from before the pantry (49a0606). Add a lot in a tab that has this release, and then save any price in the old tab. The pantry is then empty, with no warning in either tab. It's the old release that drops it, and it leaves a copy in the browser under "book.replaced", but this one neither mentions nor offers that. It matters if that release is still open anywhere, and again whenever the book gains a field.
- **Should noting another size replace a store's usual price?** Butter keeps for 3 weeks, has run out, and was $4.00 for 1 lb at Alder 30 and 7 days ago. Note the 0.25 lb pack there today, at $2.00. No price has changed, but a basket of 1 lb shows "+100.0%", and the Trip goes from $4.00 to $8.00. Note a 5 lb pack at $15.00 instead, and the Trip drops Butter, since "Even one would spoil".
- **Should an offer that saves 10 cents count as the sale that she was waiting for?** With Butter's $3.00 sale due in 3 days, as in the ticket's case 3, $4.50 at Birch gets "Buy 1". As "$4.50, or 2 for $8.90" it's still an "Ordinary price", but the next sale moves from March 4 to April 26. She's told "Buy 8", $35.60.
- **Should the two sizes on one label rank alike?** After two notes of 454 g for $4.50, the same pack typed as 1 lb for $4.50 is a "High price", which limits the plan to a week. The other way around, it's "Lowest yet" at $4.50 per lb, beside "The best before this was $4.50 per lb". Sales and shrinks treat those as one package.
- **Should the list and the basket use a package that has since shrunk?** Cereal was 18 oz for $5.00, and its 15 oz box has only been seen on sale, 10 days ago. Its page says "Shrunk from 18 oz to 15 oz", but the Trip lists "1 × 18 oz at $5.00", and the basket has lost $0.00 to shrinking.
- **Should a price that she has corrected stay in the book?** With the storage full, save a mistyped $0.45, which fails. Retype it as $4.50, and save once there's room. The book has both. It also has two prices for one if she corrects it in two tabs whose dialogs are open at once.
