# Reviews

## 2027-01-07, at 85914fa
I found no wrong figure, lost data or panic. I found three bugs, all of them about time. The times are
single runs of the built program on four cores, and "the years" is `base=2025&current=2026`.

### What I tried
- Random agreements, regional and company-wide, against a model of my own, with many ties, returns,
  negative amounts, small pages, and codes such as `NULL`, `{x}`, `a"b` and emoji. Every share matched,
  and so did each region's rebates when I cut the period at each day.
- Odd periods, dates, numbers, headers and codes, missing columns, and repeated parameters.
- A stranger, a manager asking about another region, a repeated request, loads and deletes during
  reports, and one number sent for a region and for the company at once.
- Killing the server during a large load. After a restart, the report was the same as before the load.
- The sizes in README.md, and 300 regions with 800,000 lines and 1,000 company-wide agreements.

### Bugs, worst first
**1. With 100,000 products, company-wide agreements make reports time out.**
- Input: README.md's larger size, of 2 million lines spread at random over 2025 and 2026, 20 regions and
  100,000 products. The products are evenly in 1,000 categories, `c0` to `c999`, under one root, `all`.
  Load either eight agreements, one for each quarter, such as `T1,,all,,2025-Q1,500000`, or 8,000, one for
  each category and quarter, such as `A1,,c0,,2025-Q1,500`. Both cover each line just once. Ask for the years.
- Right: 200 for each report, and about the same times for both files. README.md offers this size, and a
  quarterly rebate is what agreements are for. Its times for agreements are at a smaller size, but it
  gives no limit that this passes.
- Seen:

  | Company-wide agreements | `/bridge`, one region | `/bridge`, the company | `/bridge/regions` |
  |-|-|-|-|
  | None | 2 s | 18 s | 50 s |
  | 8 | 37 s | 89 s | **504 after 120 s** |
  | 8,000 | **104 to 112 s** | **504 after 120 s** | **504 after 120 s** |

**2. Listing all the shares of one company-wide agreement takes 25 minutes.**
- Input: the ticket's size, of 800,000 lines spread at random over 2025 and 2026, 5,000 products under
  `all`, and 12 regions. Load `Y,,all,,2026,1000000`, and follow `next` through `GET /shares?agreement=Y`.
- Right: a minute or two. Tracing is what the ticket added this for, and one request that goes through
  every region's shares, with `product=p7`, takes 5 to 6 s. A regional agreement's pages take 0.3 s each.
- Seen: 1,519 s for 397 pages, which slow from 2.5 s to 5 s each. A quarter's agreement took 126 s for 98
  pages. The shares did add up to the amount.

**3. Agreements on 160,000 different products stop a report that takes 5 s with 140,000.**
- Input: one region, and 160,000 products with one line each on 2026-01-10. Each has an agreement of its
  own, such as `ap0,north,,p0,2026-Q1,1`. Ask for `/causes` for the years.
- Right: 200 in about 6 s. README.md allows about 200,000 products, and 400,000 agreements of one region.
- Seen: 504 after 120 s. With 100,000 such products and agreements it took 3.6 s, and with 140,000, 5.1 s.

### For the owner to decide
- **A manager can work out a company-wide amount, though it's hidden.** NOTES.md says that they'd have to
  learn it in some other way, but one late invoice of their own is enough. North sells 3,000.00 of tea
  and south 1,000.00, under `C1,,,tea,2026-02,200`, and north's manager sees a part of 150.00. North then
  loads 1,000.00 more, and the part is 160.00. Only an amount of 200.00, with 1,000.00 sold elsewhere,
  fits both. With two regions, that's south's sales, against rule 5. It needs the others' sales to stay
  the same meanwhile, as in a closed period. It follows from the ticket's split, so should rule 5 allow it?
- **Should an agreement for a period with no sales yet stop the company's reports?** `C2,,,tea,2026-Q4,200`,
  loaded early, gives 409 for 2025 against 2026 until its first sale. The ticket asks for that, and
  README.md warns of it.
- **Should `/shares` refuse a region that doesn't exist?** With `region=North` for `north`, an analyst gets
  200 and no shares, which looks like a region that earned nothing. A report gets 400 for the same slip.
