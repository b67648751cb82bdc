# Reviews

## 8 January 2027, at 0086e2a

**No bug found.** Six gaps that README.md names could hurt a user, and are listed below for the owner.

### What was tried

All of it was on the built page, in Chromium.

- The eight cases in TICKET.md, which give the answers that it asks for.
- 360 random books, each with nine random steps: moving the date either way, adding delays, pinning, unpinning, raising and undoing. After each, the journeys, breaches, raises, buttons and headline were compared with a model written for this review. Where the page said that no plan needs less, the model tried every plan that the planner's rules allow (2,161 times). Nothing differed.
- Odd amounts, dates and names, typed and pasted, and the largest that are allowed. Half-typed dates, double clicks, sorting and searching the tables, and the export.
- Replacing a book and getting it back by Undo and from a file. A file and a stored book that were cut short, and a form that another tab had made stale.
- Large books. Each change, and each preview of a delay, holds up the page for about 1 second with 150 shipments and 60 vessels. That's 9 seconds with 500 and 100, and nearly 40 with 1,000 and 200.

### For the owner to decide

Dates are in March 2027, and cargo is counted at its origin. Unless a case says otherwise, ports are as in TICKET.md, vessels have limits of £25m, and cargo is due on the 31st.

1. **"No plan needs less" leaves out routes that come back to a port.** The ticket's second "must hold" has no such exception, and the page doesn't mention it.
   - Shuttle: Singapore 2, Colombo 7–9, Singapore 14. Early: Singapore 12, Busan 20. Late: Singapore 17–18, Felixstowe 29. Chips (£9m, ready on the 1st) goes from Singapore to Felixstowe, and Tea (£19m, ready on the 5th) from Singapore to Busan. Plan on the 1st, with Keep to limits.
   - The page asks for £8,000,000 at Singapore, and says "No plan needs less." Pin Chips to Shuttle as far as Colombo, and it says "Every limit holds", with both on time.
   - Should such a trip count as a plan? If not, should the page say so?
2. **A raise for the days ahead erases a past breach by pinned cargo.** The brief says that such a breach is always shown, and the ticket keeps "Every limit holds" for when none was ever over.
   - Take the ticket's book on the 12th, with Early's limit at £30m and Late's at £40m. Pin Chips and Tea to Early, and add Gold (£29m, ready on the 13th, with the same ports).
   - Singapore is listed as broken by pinned cargo on 5–10 March, at £28m of £20m. Press "Raise Singapore to £29,000,000", which is for 13–17 March. The earlier breach goes, and the headline is "Every limit holds".
   - Should a raise apply only from the planning date?
3. **The same delay gives two answers, by when it's entered.**
   - Singapore has a limit of £5m, and needs 3 days to change ships. Chips (£9m) is pinned to Feeder (Busan 2, Singapore 6) and then Early (Singapore 9, Felixstowe 20). Feeder reaches Singapore 2 days late.
   - Enter that on the 8th and move the date to the 12th, and Singapore needs +£4,000,000, from 8 March onward. Enter it on the 12th, and Chips counts aboard Early, under "No limit needs raising". There's a warning under Shipments to watch.
   - Should she have to confirm that the cargo caught the ship?
4. **Cargo can be "stranded" while it's aboard a ship that goes on to its destination.**
   - Tea (£21m, ready on the 11th, Singapore to Felixstowe) is pinned to the ticket's Early as far as Colombo. Plan on the 12th.
   - The page says that no sailing it can catch leads to Felixstowe, and asks for £1,000,000 at Colombo from 15 March onward. It doesn't suggest staying aboard.
   - Should the planner keep it aboard, or say that it could?
5. **A book of two shipments can be asked for a raise that it doesn't need.** README.md only warns of this for a large book. The page does say that not every plan was tried.
   - Every port's limit is £50m. A feeder (£20m) leaves Busan on each of the 1st to the 24th, and takes 4 days to Singapore. Two ships (£10m each) leave Singapore on 31 March and 2 April, and take 19 days to Felixstowe. Two shipments (£9m each, ready on the 1st) go from Busan to Felixstowe, due on 29 May. Plan on the 1st.
   - Both go on the first ship, which needs +£8,000,000, and the second sails empty. Pin one to the first feeder, and every limit holds.
   - Is that good enough where a feeder sails daily?
6. **Changing a call's port moves cargo that has already landed.**
   - Tea (£21m, Busan to Felixstowe) is pinned to Feeder (Busan 2, Singapore 6). On the 12th, change that call to Colombo.
   - Singapore's breach by pinned cargo becomes Colombo's, from 6 March. Only "Moved by your last change" says that the cargo has moved.
   - Should the edit be refused once the cargo has landed?
