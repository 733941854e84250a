# Reviews

## January 8, 2027, at 05d3d3b

I drove the built site in Chromium with real keys and clicks, and found six bugs. None has been mended.

These all held:
- A separate model of README.md's rules agreed with the page on the Trip lines of 250 random items, and on the Aisle's rank, count and bill for 120 random tags.
- Double clicks at a phone's and a desktop's width, odd names, numbers typed in English, German and French, and the largest and smallest entries.
- Broken backups, restoring twice, an unreadable book, and a purchase with the storage full.
- With 20,800 prices on 200 items, or 5,000 on one, every screen that I opened took under a second.

I didn't try two tabs at once, other browsers, opening without a signal, or a new release replacing an old one.

Below, today is March 1, 2027, and Butter is as in the ticket "Let the price steer the count": 1 lb a week, keeping for a year, with the next sale in 49 days. "The sale tag" is 1 lb for $3.00 at Alder, "On sale".

### Bugs, worst first

**1. A use-by date with a two-digit year is ignored, so she's told to buy more than will keep.**
- Input: with nothing at home, copy the sale tag, and type the use-by date as packages print it, 03/08/27. Press Record.
- Right: either "Buy 1", as for 03/08/2027, or no count and no purchase. SPEC.md forbids more than she can use, and README.md says that there's no count, and nothing is recorded, while the date is half typed or can't be read.
- Seen: the field gets a red outline, but the advice is "Buy 7", $21.00. Record goes through and clears the field, with the notice "Enter the year in full". The lot has no use-by date: "spoils Feb 29, 2028", 49 days of supply. In fact 6 of the 7 lb spoil on March 8.

**2. Two Undos, pressed oldest first, leave food in the pantry that was never there.**
- Input: the pantry has 5 lb. Copy the sale tag, type 1 as the packs at home, and record 6. On the Pantry screen, remove the 6 lb lot. Both toasts are showing. Press the purchase's Undo, and then the removal's.
- Right: 5 lb, since both changes were taken back. README.md says that an Undo takes back just its own change.
- Seen: 11 lb and 77 days of supply, which is more than there was at any point.
- Likewise with "Take out" in place of the removal (12 lb), and with no typed packs (1 lb, record 6, remove it, undo both: 7 lb). It also happens with two purchases: type 1 and record 6, then type 2 and record 5. Undoing the first gives 12 lb, though she has since said that she had 2 and bought 5. Undoing the second too leaves 12 lb.

**3. An earlier trip's packs at home and use-by date are used for today's tag.** This needs the page to stay open, with the same item last in the Aisle.
- Input: Butter keeps for 14 days, and the pantry has 2 lb. Copy the sale tag, type 2 as the packs at home, and press "Save price". On March 22 it has run out. Press its line on the Trip screen, enter 1 lb for $4.75, and record 1.
- Right: "Buy 1", and then a pantry of 1 lb. README.md says that the pantry never counts what's been used up or has spoiled.
- Seen: the 2 is still in its field, and the advice is "None needed. What's at home will last 14 days." After Record the pantry has 3 lb, with the 2 lb that's long gone dated March 22.
- Likewise, with Butter keeping for a year, record the sale tag with a use-by date of March 15. On March 15, press its Trip line and enter $4.75. It's "Skip it", though she has none, and the 2 that she records are left out of the pantry because their "use-by date has come". On a phone, the summary says "Skip it" while the old date is off the screen.

**4. "Even one would spoil" is said of packages that wouldn't.**
- Input: the pantry has 3 lb that keeps for a year. Copy the sale tag, with a use-by date of March 22.
- Right: "Buy 3", $9.00. README.md says that the lot that spoils first is used first, and that the count only falls short if one more would spoil. If the owner wants what's at home to be used first, the reason is still false.
- Seen: "Skip it. Even one would spoil before you finished it." Record 3 anyway, and the Pantry screen shows 6 lb, 42 days of supply, and nothing that will spoil.

**5. A purchase vanishes after the device's date has been put back.**
- Input: Butter keeps for 14 days, and has 0.25 lb in a pantry that was last changed on March 1. Correct the device's date to February 15. The sale tag gets "Buy 1". Record it.
- Right: the pantry has 1.25 lb, or else she's told that the lot isn't counted, as README.md says of one that has already spoiled.
- Seen: "1 pack of Butter added to your pantry", but the pantry still has just the 0.25 lb.

**6. Deleting a price and pressing Undo can change the sales.**
- Input: Tea is $3.00, "On sale", at Birch on January 4. It's noted twice at Alder on February 15, at $5.00 and then at $4.00, all for 1 lb. Delete the $5.00 price, and press Undo.
- Right: the page is as it was, with "about every 42 days. The next is due around Mar 29."
- Seen: the two rows have changed places, and it says "It takes two sales to learn when the next is due." In the same way, a Book card whose item has two prices on its last day switches to the other one.

### For the owner to decide

Each of these follows a written rule, or one that's left open, but could hurt a shopper.

- **Should an offer that she can't take lift a high price to "Lowest yet"?** If Butter keeps for 8 weeks, $8.99 at Birch gets "Buy 1". As "$8.99, or 10 for $25" it gets "Buy 7" at $8.99 each, $62.93, since 10 would spoil. That's the very bill that the ticket complained of, and the advice doesn't say why the offer was left.
- **Should the list quote a sale that's long over?** If Butter's only prices are $3.00 sales 142, 86 and 30 days ago, the list has "4 × 1 lb at $3.00", $12.00, with no word that it was a sale. At a shelf price of $4.50, the Aisle then says "High price" and "Buy 1", which is README.md's open question.
- **May the list and the Aisle give different counts for one tag?** At Alder, Butter was in $3.00 sales 142 and 86 days ago, $5.00 120, 100 and 70 days ago, and "$4.00, or 2 for $6" 30 days ago. The list says 4 at $4.00. Typing that tag begins a sale, so the Aisle says "Buy 8".
- **Should a usage that wipes out lots ask first, or have an Undo?** Rice has 10 lb from 30 days ago. Enter that it keeps for 2, and leave the list on "days", where it starts. The lot is gone without a word, and changing to "years" doesn't bring it back.
- **Should names that look the same be one name?** "Trader Joe's" and "Trader Joe’s", with the curly mark that phones type, are two stores, so a shrink from 18 oz to 15.5 oz between them is missed. A doubled space likewise makes a second item.
- **Three limits that the owner has already accepted still bite.** An "On sale" tag at Birch that's noted every other week cuts the sale tag's "Buy 7" to "Buy 2". A 1.05 lb piece of beef after a 1.2 lb one, at the same price per pound, is called "a hidden rise of 14%". A shrink from 16 oz to 14.5 oz is missed if 12 oz was noted in between.
