# Reviews

## 8 January 2027, at 0086e2a

**No bug found.** Six gaps that README.md names could hurt a user, and are listed below for the owner.

### What was tried

All of it was on the built page, in Chromium.

- The eight cases in TICKET.md, which give the answers that it asks for.
- 360 random books, each with nine random steps: moving the date either way, adding delays, pinning, unpinning, raising and undoing. After each, the journeys, breaches, raises, buttons and headline were compared with a model written for this review. Where the page said that no plan needs less, the model tried every plan that the planner's rules allow (2,161 times). Nothing differed.
- Odd amounts, dates and names, typed and pasted, and the largest that are allowed. Half-typed dates, double clicks, sorting and searching the tables, and the export.
- Replacing a book and getting it back by Undo and from a file. A file and a stored book that were cut short, and a form that another tab had made stale.
- Large books. Each change, and each preview of a delay, holds up the page for about 1 second with 150 shipments and 60 vessels. That's 9 seconds with 500 and 100, and nearly 40 with 1,000 and 200.

### For the owner to decide

Dates are in March 2027, and cargo is counted at its origin. Unless a case says otherwise, ports are as in TICKET.md, vessels have limits of £25m, and cargo is due on the 31st.

1. **"No plan needs less" leaves out routes that come back to a port.** The ticket's second "must hold" has no such exception, and the page doesn't mention it.
   - Shuttle: Singapore 2, Colombo 7–9, Singapore 14. Early: Singapore 12, Busan 20. Late: Singapore 17–18, Felixstowe 29. Chips (£9m, ready on the 1st) goes from Singapore to Felixstowe, and Tea (£19m, ready on the 5th) from Singapore to Busan. Plan on the 1st, with Keep to limits.
   - The page asks for £8,000,000 at Singapore, and says "No plan needs less." Pin Chips to Shuttle as far as Colombo, and it says "Every limit holds", with both on time.
   - Should such a trip count as a plan? If not, should the page say so?
2. **A raise for the days ahead erases a past breach by pinned cargo.** The brief says that such a breach is always shown, and the ticket keeps "Every limit holds" for when none was ever over.
   - Take the ticket's book on the 12th, with Early's limit at £30m and Late's at £40m. Pin Chips and Tea to Early, and add Gold (£29m, ready on the 13th, with the same ports).
   - Singapore is listed as broken by pinned cargo on 5–10 March, at £28m of £20m. Press "Raise Singapore to £29,000,000", which is for 13–17 March. The earlier breach goes, and the headline is "Every limit holds".
   - Should a raise apply only from the planning date?
3. **The same delay gives two answers, by when it's entered.**
   - Singapore has a limit of £5m, and needs 3 days to change ships. Chips (£9m) is pinned to Feeder (Busan 2, Singapore 6) and then Early (Singapore 9, Felixstowe 20). Feeder reaches Singapore 2 days late.
   - Enter that on the 8th and move the date to the 12th, and Singapore needs +£4,000,000, from 8 March onward. Enter it on the 12th, and Chips counts aboard Early, under "No limit needs raising". There's a warning under Shipments to watch.
   - Should she have to confirm that the cargo caught the ship?
4. **Cargo can be "stranded" while it's aboard a ship that goes on to its destination.**
   - Tea (£21m, ready on the 11th, Singapore to Felixstowe) is pinned to the ticket's Early as far as Colombo. Plan on the 12th.
   - The page says that no sailing it can catch leads to Felixstowe, and asks for £1,000,000 at Colombo from 15 March onward. It doesn't suggest staying aboard.
   - Should the planner keep it aboard, or say that it could?
5. **A book of two shipments can be asked for a raise that it doesn't need.** README.md only warns of this for a large book. The page does say that not every plan was tried.
   - Every port's limit is £50m. A feeder (£20m) leaves Busan on each of the 1st to the 24th, and takes 4 days to Singapore. Two ships (£10m each) leave Singapore on 31 March and 2 April, and take 19 days to Felixstowe. Two shipments (£9m each, ready on the 1st) go from Busan to Felixstowe, due on 29 May. Plan on the 1st.
   - Both go on the first ship, which needs +£8,000,000, and the second sails empty. Pin one to the first feeder, and every limit holds.
   - Is that good enough where a feeder sails daily?
6. **Changing a call's port moves cargo that has already landed.**
   - Tea (£21m, Busan to Felixstowe) is pinned to Feeder (Busan 2, Singapore 6). On the 12th, change that call to Colombo.
   - Singapore's breach by pinned cargo becomes Colombo's, from 6 March. Only "Moved by your last change" says that the cargo has moved.
   - Should the edit be refused once the cargo has landed?

## 8 January 2027, a second look, at b6a5f41

**Three small bugs found:** one in pasting, and two in "Moved by your last change". No figure was wrong for the book that the page held. Six more questions for the owner follow them.

### What was tried

This review looked where the one above didn't. All of it was on the built page, in Chromium.

- 143 random books, each with six random steps, which included editing ports, calls and shipments, removing vessels, and changing the tick or the priority. After each, a model written for this review worked out every day's cargo from the exported bookings. It was compared with the charts' layers, limit lines and red days, the cursor's figures on every day, and the peaks on Ports and Sailings (1,001 times). Nothing differed.
- Ctrl+Z inside forms, odd numbers of days, adding and removing calls beside a half-typed date, and quotation marks in pasted rows.
- Two books of one client, odd client names in a saved file's name, blocked storage, restarting the browser, and time zones on both sides of the date line.
- Printing the plan and a table of 120 shipments, scrolling that table, and the vessel form on a dark phone screen.
- Long voyages. With 60 shipments and 24 vessels of 70 calls, the page takes 7 to 14 seconds to open.

### Bugs, worst first

Each case starts from the book in TICKET.md, with the planning date on 11 March 2027.

1. **Two pasted rows with ditto marks become one shipment, and the other's value is lost.** Paste these rows, with a tab between the cells:

       Silk   1m   Singapore   Felixstowe   13/3/2027   31/3/2027
       "      2m   Singapore   Felixstowe   13/3/2027   31/3/2027
       "      3m   Singapore   Felixstowe   13/3/2027   31/3/2027

   - **Right:** the paste is refused, as other repeated names and stray quotation marks are. If it's taken, there should be 5 shipments, for £34,000,000.
   - **The page** takes it with no warning, and has "4 shipments, insured for £32,000,000 in all". The £2m is counted nowhere, and the £3m shipment is named "2m Singapore Felixstowe 13/3/2027 31/3/2027". The same happens when one name starts with `"` and a later one ends with it.
2. **Opening another book of the same client gives a shipment a past booking that it never had.** Add Wool (£4m, Colombo to Felixstowe, ready on the 12th, due on the 31st), and save to a file. Undo, and add Silk as in the ticket's case 3. Then open the file.
   - **Right:** Wool isn't listed as moved, since it wasn't in the book that was replaced.
   - **The page** lists Wool under "Moved by your last change", with "Was: Late (18–29 Mar), delivered 30 Mar." That was Silk's booking, and Late doesn't call at Colombo. Two books of one client that have no shipment in common also give such lines.
3. **Bookings move without being listed, if the client's name is changed in the same form.** Add Silk as in the ticket's case 3. In **Client and currency**, add "Ltd" to the name, untick "Count cargo at its origin", and save.
   - **Right:** Chips and Tea are listed as moved, as they are when the name is left alone. README.md says that every change "lists what moved".
   - **The page** moves Chips from Late to Early and Tea from Early to Late, and lists nothing.

### For the owner to decide

These are numbered on from the six above. The first three are gaps that README.md names.

7. **Cargo can count aboard a ship that left before it was ready, with no warning.**
   - In the ticket's book, pin Chips to Early as far as Felixstowe, and change its ready date to the 14th. The page warns that the ship leaves too soon.
   - Move the planning date to the 12th. The form says nothing of Chips, and the warning goes. The page says "Every limit holds", with Chips aboard from the 11th. Unpin it, and two limits need raising by £11,000,000.
   - Should the warning stay, or the pin be removed as a missed one is?
8. **Looking at an earlier date and coming back can move cargo that's afloat to another ship.**
   - With the ticket's ships, Tea (£19m, from Busan) is pinned to Feeder (Busan 2, Singapore 10) and then Early, which it caught in one day. On the 20th, Early needs +£1,000,000.
   - Move the date to the 10th, and then to the 20th. The form warns that Tea is unpinned from Early, but doesn't say that it will be pinned to Late. The page then says "Every limit holds", with nothing to watch.
   - Should a connection that was made survive a look back?
9. **"Broken by pinned cargo alone" can be said of a wait that the planner chose.**
   - Plan on the 3rd, with Keep to limits. Chips (£9m) and Tea (£12m) go from Busan to Felixstowe, and are pinned to feeders that land them at Singapore on the 6th and the 13th. A ship with a limit of £5m goes on to Felixstowe on the 11th, and one of £40m on the 18th.
   - The planner holds Chips for the second ship, which needs the smaller raise. Singapore is then marked as broken by pinned cargo alone on 13–17 March, though Chips could have left on the 11th with no pin changed.
   - Should that mark be kept for breaches that no replan can avoid?
10. **A delay's preview doesn't say that not every plan was tried.** In the book of question 5, previewing a delay to the second ship asks for £8,000,000 on the first, with no such caution. Should it have the plan's?
11. **A plan that's left open isn't told that its date has passed.** With the clock moved on 70 days, the warning didn't appear, even after a change, until the Plan screen was left and opened again. Should it appear by itself?
12. **An inch mark in a pasted name refuses the whole paste.** A row with tabs and the name `Pipes 12" steel` gets "Line 1 has a quotation mark or a line break out of place." Should it be taken as it is?
