# Reviews

## 2027-01-08, of e5e2d63: no bug found

### What was tried

All of it was on the built page, in Chromium.

- About 10,000 random steps: answers, budgets, ticks, offers, bargains, examples, Start over and Undo. After each, the results were compared with a separate model that tries every way of ordering every laptop. That covered prices, receipts, clashes, offers, bargains, savings, and when a compromise is set aside, and at times which laptops the catalog says fit. They always agreed.
- Double clicks at six window sizes, two tabs at once, coming Back after another tab had saved, the keyboard on the slider and the tiles, and sorting the catalog.
- Saved searches that were cut short, out of range, or held a bargain that breaks the limits.
- The most demanding answer to every question, with a budget of $0. The results took about 50 ms.

### For the owner to decide

README.md allows each of these, so none is counted as a bug. The likeliest to matter comes first.

1. **A memory compromise outlasts new programs that don't fit in it together.** Choose "Online with friends" and $850, and agree to "Get by with 8 GB of memory". Then add "Dozens of tabs", "Video calls" and "Docs and spreadsheets", which take 10 GB together. The compromise stays with no notice, the 8 GB Cinder Spark 15 is recommended, and "You agreed to" says only that it's too little for online games. Each new program fits by itself, so none counts as let down. Should the buyer be asked again, or told that their everyday work will slow down too?
2. **Shares often aren't the nearest $5, since they're made to add up.** This is README.md's open question. It isn't rare: it touched 9% of the upgrades seen in the random steps, and 15% of the pages that recommended a laptop. The ticket's three "must hold" rules held on all of them, but its rounding didn't:
   - Halfway can go down. Shop as the filmmaker, and agree to "Settle for built-in graphics". Video editing's $97.50 of memory is shown as $95, where the ticket gives $100.
   - Equal demands can differ. Choose "Email and the web", "Dozens of tabs", "Docs and spreadsheets", "Video calls" and "In my bag every day". The Penny Campus 14 has $15 for email and $10 for office work, though each is $11.43.
   - A share that rounds to $5 can be left off. Choose "Docs and spreadsheets", "The newest blockbusters", "A photographer's library", "In my bag every day", "A full working day" and "Work that gets printed", and agree to built-in graphics. The Aloft Falcon 13's storage has no line for office work's $2.87.
3. **A relaxed need's upgrade is charged to an answer that it falls short for.** Choose "3D design", "Crunching data" and $1,100, and agree to a fast processor at $1,149. The page says that it "falls short for 3D design", and the receipt says "$130 for 3D design". Crunching data, which needs just that processor, has no share of it. Should it?
4. **"Longest battery" leaves out upgrades that weren't asked for.** With only a budget of $600, the badge goes to the Penny Sprout 12, at 10 hours. The Penny Campus 14 beside it can be ordered with 12 hours for $599. That follows from "no upgrade without a need", but a buyer may take the badge to mean the most that their money can buy.
5. **A buyer's answers can be lost from the page for good.** Start over doesn't ask first, and a reload ends its Undo. A saved search that's cut short opens as a fresh one, with no notice. Either costs a few minutes of answering again.
