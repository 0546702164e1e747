# Reviews

Bugs 1 to 5 have been fixed. Undo no longer passes over a change of wrapping, and one tap no longer sells by a converted reading. Bugs 6 to 8 and the rest stand as they were found.

## 2027-01-08, at 4978bb4

I drove the built page in Chromium, with a mouse and by touch. I tried odd readings and cash, double taps, two tabs, Undo through a closing and a clearing, a full device, books that were cut short, both units, the knife at six window sizes, the spreadsheet with odd names, and printing. A stall of 40 wheels, 2,000 pieces, 1,000 receipts and 100 past markets took under 0.2 s a tap. I found four bugs, and no proved claim that fails.

### Bugs, worst first

Each starts from the sample stall. "Fill the device" means filling the site's local storage with other keys, and "make room" means removing them.

**1. After a full device, a tab can stop saving for good, and its paid sales are lost.**

- Input: open tabs A and B. In A, sell Gouda at 106 and pay by card. Fill the device. In A, sell Gouda at 206 and pay, which brings up the warning. Make room. In B, sell Tomme at 106 and pay. In A, sell Gouda at 306 and at 406, paying for each. Reload A.
- Right: the warning says "Make room on this device, and then make another entry", and README.md says that a later entry saves the books. It also says that an entry on old books is refused, and the tab catches up. So A's last two sales should be saved or refused, and she should be told that the tabs disagree.
- Seen: A takes both sales, never shows B's, and saves nothing. Its warning still tells her to make room, though there is room. Each tab has its own receipt 2, and B has no warning. After the reload, three paid receipts worth $25.20 are gone. Without B's sale, all of them are saved.

**2. A wrapping that's changed on a full device is never saved, and customers then pay for paper.**

- Input: fill the device, and ring up Gouda at 106. Change Paper from 6 g to 12 g, and dismiss the notice that it couldn't be saved. Make room, and pay by card. Reload, and ring up Gouda at 112 in paper.
- Right: $2.80 for 100 g, since the customer is charged the reading minus the wrapping. She did as the warning said, and it went away, so either the paper should be saved or a warning should have stayed.
- Seen: after the payment there's no warning, and Wheels still shows 12. After the reload, paper is 6 g again without a word, and the line is "112 g − 6 g wrapping", for $2.97.

**3. A count that's being typed outlasts a closing in another tab, so a carried-over piece sells in one tap by the last market's weight.**

- Input: set aside Gouda at 206. In tab A, open Gouda's *Weigh what's left*, and type 204 for piece 1. In tab B, close the market. In A, tap *Record the count*, and point at the piece.
- Right: the reading is emptied or refused, and the piece has no button. The ticket says that a carried-over piece "is never sold in one tap until she has weighed it at the new market", and README.md says that a count starts over if another tab changes what it's about.
- Seen: the dialog keeps its reading and doesn't mention the closing. The count goes into the new market, the till says "Weighed at this market: 198 g", and one tap sells it for $5.54. The shortfall is charged to the wrong market too. With 3300 also typed for the wheel, the closed report has no difference, and the new market opens at −$1.68 and "Wheel weighed".

**4. The page panics when a chosen piece is heavier than the round that the degrees gave its wheel.**

- Input: sell Tomme at 1346, which leaves 10 g uncut. Under *Edit*, move the degrees slider and leave it at 15, its lowest stop. Save, and point at piece 2, of 262 g.
- Two other ways in: count Tomme's wheel at 135 in place of 1350, say 205 degrees, and point at piece 2. Or say 205 degrees, count piece 2 at 2680 in place of 268, and point at it.
- Right: the piece is drawn, since every one of those entries was accepted.
- Seen: "Something went wrong.", no picture of the piece, and "require is false" in the console. The piece can still be sold.

### For the owner to decide

I saw each of these. All look deliberate, and each could hurt a user.

- **Tapping the cheese drops a one-sided leeway.** After *10%* and *Not over*, a tap on the board leaves *None* and *Either way* for the rest of that customer's turn. README.md says that a leeway lasts until they pay, and doesn't give this exception.
- **"This market" has no end but closing.** If she forgets to close, a piece that was set aside a week ago still says "Weighed at this market", and sells in one tap.
- **After a switch of unit, a one-tap line gives a reading that no scale showed.** Goat that was set aside at 108 g is sold as "0.238 lb − 0.013 lb wrapping".
- **A count of 0 can't be mended after closing.** Count Gouda at 0 by mistake, close and reload, and the wheel has left the stall.
- **Degrees that are said over a mistyped count outlast its mending.** Count Tomme at 135, say 205 degrees, and count it at 1350. Six dollars' worth is then cut at 53° in place of 30°, with no warning.
- **Two tabs that save at the same instant lose a sale without a word.** README.md names this limit. It happened in all nine tries that were timed to the millisecond.
- **Books that can't be read have no way back on the page.** She gets the samples and a warning, which goes at her first entry. The old text is kept in the browser's storage, but nothing tells her so.
- **Three more that README.md gives as decided.** A count that's 100 g over earns $2.00 on a $20/kg wheel with no sale. A sale of 1.000 lb is reported as 1.001 lb. Removing a wheel that's new at this market takes its pieces and its grams out of the report.

## 2027-01-08, at 646adc1

The code is the same as at the review above, so I looked where that one didn't, and didn't try its four bugs again. I drove the built page in Chromium. I tried killing the browser after a sale, a closing and a new wrapping, blocked storage, Back from another page, German and French number formats, searching and sorting the sales, a second page of wheels, a 25-line receipt printed to PDF, negative figures in the spreadsheet, a phone 320 px wide and one on its side, and dialogs left open while another tab works. The books came back whole after every kill.

I also made about 6,800 random taps and entries across two tabs, in both units, and checked the page by separate arithmetic after each. That took in 180 sales, 44 of them in one tap, and 231 sightings of an offer. No charge differed from the one that was shown, no offer was outside its leeway, the grams and the reports added up, and nothing panicked.

I found four more bugs, of which the last two are small, and no proved claim that fails.

### Bugs, worst first

Each starts from the sample stall.

**5. A browser that's killed forgets a new wrapping but keeps the later sales, and customers then pay for paper.**

- Input: sell Gouda at 106, pay, and wait 10 seconds. Change Paper from 6 g to 12 g. Sell Gouda at 212, and pay. Wait 20 seconds, and kill the browser's processes, as a crash would. Open the page again, and ring up Gouda at 112 in paper.
- Right: $2.80 for 100 g, since the customer is charged the reading minus the wrapping. The sale that came after the change is kept, so the change should be too, or she should be told.
- Seen: receipt 2 is back, with "212 g − 12 g wrapping", so nothing looks lost. But Paper is 6 g again without a word, and the new line is "112 g − 6 g wrapping", for $2.97. The change was lost in all six tries, with waits of 2 to 30 seconds. It's kept if the browser is closed normally. Unlike bug 2, this needs no full device.

**6. Searching the sales doesn't find a receipt by its number, its total or its time, as they're shown.**

- Input: sell Gouda at 206, Blue at 56, Brie at 1006 and Goat at 106, paying for each. In Sales, search for "Receipt 2", for "$5.60", and for a row's time, such as "5:02 PM" or "5:02". Then search for "2".
- Right: each of the first three finds the row that shows just that text. README.md says that Sales has the receipts "to look up", and those are what a customer who comes back would give.
- Seen: "No results" for each, as if there had been no such sale. "2" finds all four, even "Ashed Goat 100 g, 5:00 PM, Card, $4.80, Receipt 4", which shows no 2. So do "Jan" and "2027". "5.60", "gouda" and "cash" work.

**7. A receipt that was open at a closing comes back by itself, as another customer's.**

- Input: sell Gouda at 206, and pay. In tab A, open Receipt 1 under Sales. In tab B, close the market, and A's dialog goes. In B, sell Swiss at 106, and pay.
- Right: A lists the new sale and opens nothing, since nobody asked for that receipt.
- Seen: A opens the dialog again with no tap, showing the new market's receipt 1, for $2.60 of Swiss, ready to print.

**8. A tasting is stuck, and says that there's no cheese, once another tab sells the wheel's only piece.**

- Input: in tab A, tap Swiss and *Taste*, and choose piece 1 and 5 g. In tab B, point at that piece, and sell it at 241.
- Right: A says that the piece has gone, or lets her choose the wheel, which has 3,665 g uncut.
- Seen: "Taken from" vanishes, and "A tasting of Baby Swiss" says "The books have only 0 g there", with nothing to say where. She has to cancel and begin again. Nothing wrong is booked.

Bug 3 isn't only in the count. A 50 g trimming of Gouda that's entered in tab A, and recorded after tab B closes the market, opens the new market at −$0.83.

### For the owner to decide

I saw each of these. All look deliberate, and each could hurt a user.

- **Undo passes over a change of wrapping, and takes back the entry before it.** Take a payment, mistype Paper as 60, and tap *Undo*. Paper stays 60, and the paid receipt is open again. A toast says so afterward, but there's no Redo.
- **A wheel's mistyped weight can't be mended once some is sold, except by undoing the sales.** Add a $20/kg wheel that cost $10/kg as 20000 g in place of 2000, sell 200 g, and count 1800. The day's real earnings are −$178.00, where they should be $2.00.
- **The scale goes back to Paper after each wedge, and at each change of cheese.** Tap *Tub* and then Brie, or set aside one tub and weigh the next, and it takes off 6 g in place of 18. The figure is in sight, but README.md gives this only for a switch of unit.
- **Closing erases the receipts, and its question doesn't say so.** It says only what's kept. A receipt that's printed first has a time, but no date.
- **Whole degrees can put the cut outside the leeway.** Ask for 108 g of Gouda, with *5%* and *Not over*. It says "Cut at 11°" and "About 105 g", but 11° of that wheel is 110 g.
- **A browser that's set to German refuses 1.253 lb, with a point or a comma,** though the till asks for three places. On Enter, the field says to write 1.2530, which works.
- **Cash that's typed as "$20" shows "No change".** *Paid cash* then refuses it, so nothing wrong is booked.
- **On a phone, a toast covers both payment buttons** for about five seconds after a piece is set aside.
