# Reviews

## 2027-01-08, of e5e2d63: no bug found

### What was tried

All of it was on the built page, in Chromium.

- About 10,000 random steps: answers, budgets, ticks, offers, bargains, examples, Start over and Undo. After each, the results were compared with a separate model that tries every way of ordering every laptop. That covered prices, receipts, clashes, offers, bargains, savings, and when a compromise is set aside, and at times which laptops the catalog says fit. They always agreed.
- Double clicks at six window sizes, two tabs at once, coming Back after another tab had saved, the keyboard on the slider and the tiles, and sorting the catalog.
- Saved searches that were cut short, out of range, or held a bargain that breaks the limits.
- The most demanding answer to every question, with a budget of $0. The results took about 50 ms.

### For the owner to decide

README.md allows each of these, so none is counted as a bug. The likeliest to matter comes first.

1. **A memory compromise outlasts new programs that don't fit in it together.** Choose "Online with friends" and $850, and agree to "Get by with 8 GB of memory". Then add "Dozens of tabs", "Video calls" and "Docs and spreadsheets", which take 10 GB together. The compromise stays with no notice, the 8 GB Cinder Spark 15 is recommended, and "You agreed to" says only that it's too little for online games. Each new program fits by itself, so none counts as let down. Should the buyer be asked again, or told that their everyday work will slow down too?
2. **Shares often aren't the nearest $5, since they're made to add up.** This is README.md's open question. It isn't rare: it touched 9% of the upgrades seen in the random steps, and 15% of the pages that recommended a laptop. The ticket's three "must hold" rules held on all of them, but its rounding didn't:
   - Halfway can go down. Shop as the filmmaker, and agree to "Settle for built-in graphics". Video editing's $97.50 of memory is shown as $95, where the ticket gives $100.
   - Equal demands can differ. Choose "Email and the web", "Dozens of tabs", "Docs and spreadsheets", "Video calls" and "In my bag every day". The Penny Campus 14 has $15 for email and $10 for office work, though each is $11.43.
   - A share that rounds to $5 can be left off. Choose "Docs and spreadsheets", "The newest blockbusters", "A photographer's library", "In my bag every day", "A full working day" and "Work that gets printed", and agree to built-in graphics. The Aloft Falcon 13's storage has no line for office work's $2.87.
3. **A relaxed need's upgrade is charged to an answer that it falls short for.** Choose "3D design", "Crunching data" and $1,100, and agree to a fast processor at $1,149. The page says that it "falls short for 3D design", and the receipt says "$130 for 3D design". Crunching data, which needs just that processor, has no share of it. Should it?
4. **"Longest battery" leaves out upgrades that weren't asked for.** With only a budget of $600, the badge goes to the Penny Sprout 12, at 10 hours. The Penny Campus 14 beside it can be ordered with 12 hours for $599. That follows from "no upgrade without a need", but a buyer may take the badge to mean the most that their money can buy.
5. **A buyer's answers can be lost from the page for good.** Start over doesn't ask first, and a reload ends its Undo. A saved search that's cut short opens as a fresh one, with no notice. Either costs a few minutes of answering again.

## 2027-01-08, of 17e9063: one small bug

### What was tried

This looked where the review above didn't, on the built page in Chromium.

- The screens beside the results, for 1,500 random buyers, 838 of whom agreed to a compromise or a bargain. A separate model checked the "At once" total, the sidebar's count, price and lids, the budget chart, and every catalog verdict word for word. They always agreed. One of each kind of concession that came up was read for sense.
- Ties between the programs that are open together and a program or game that runs alone.
- A browser that blocks storage, storage that's full, and storage that another tab clears. Coming Back to a question, with the browser's page cache off, after another tab had saved. No answer was lost or overwritten, apart from those that were cleared.
- Odd addresses, touch, phones down to 320 px, each order of the catalog on a phone, dark mode and forced colors.

### Bug

1. **An answer that sets the memory need is left out, if it ties with the programs that are open together.** It gets no share of the upgrade, and isn't named for memory under "What you need". The laptops and their prices are right. Such a tie came up for 40 of the 1,500 buyers, and reached a receipt for 5.
   - Input: choose "Video editing" and "Crunching data". Under "At once", untick "Crunching data". Open the results.
   - Right answer: the Cinder Spark 15's "16 GB of memory +$60" has $30 for each, and "What you need" names both. Neither is open with anything else, and each needs just 16 GB, so both set the need. README.md and the ticket split the price among all the answers that do. The page gives just that if "Video editing" is unticked too, which describes the same buyer.
   - What it did: "$60 for video editing", and "16 GB of memory" is only "for video editing".
   - It also happens with nothing unticked. Choose "Email and the web", "Video calls", "Programming" and "Online with friends". The game needs 12 GB by itself, as the three programs do together, and demands more than any one of them. So by the ticket it should have the largest share. The Spark's $60 of memory has $5 for email, $10 for video calls, $45 for programming, and nothing for the game. Drop email, and all $60 is "for online games".

### For the owner to decide

None of these is counted as a bug. The five above still stand.

1. **On a phone, a scroll that starts on the budget slider changes the budget.** Choose "Programming", shop as the student, open "Budget", and swipe up from the right of the slider's track. The page scrolls, $1,200 becomes $3,750, and the Undo that would bring back the buyer's own answers is gone. A plain slider in Chromium moves in the same way. This was with emulated touch, and not a real phone.
2. **The page doesn't open at /index.html.** Where a host serves that file by name, it says only "There's nothing at this address.", with no way on. README.md promises just the top of a site.
3. **Two flaws in the look.** On a phone that's 320 or 344 px wide, "Find my laptop" can run off the right edge of the budget step, though 360 px is fine. With forced colors, the budget's bars and the memory's blocks vanish, and the current step's name is dark on dark. Their figures can still be read.
