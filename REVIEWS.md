# Reviews
The owner has since settled every question in these two reviews. NOTES.md and README.md have the rules.
Their bugs are fixed, except that paging through all of a large agreement's shares is slow, which is accepted.

## 2027-01-07, at 85914fa
I found no wrong figure, lost data or panic. I found three bugs, all of them about time. The times are
single runs of the built program on four cores, and "the years" is `base=2025&current=2026`.

### What I tried
- Random agreements, regional and company-wide, against a model of my own, with many ties, returns,
  negative amounts, small pages, and codes such as `NULL`, `{x}`, `a"b` and emoji. Every share matched,
  and so did each region's rebates when I cut the period at each day.
- Odd periods, dates, numbers, headers and codes, missing columns, and repeated parameters.
- A stranger, a manager asking about another region, a repeated request, loads and deletes during
  reports, and one number sent for a region and for the company at once.
- Killing the server during a large load. After a restart, the report was the same as before the load.
- The sizes in README.md, and 300 regions with 800,000 lines and 1,000 company-wide agreements.

### Bugs, worst first
**1. With 100,000 products, company-wide agreements make reports time out.**
- Input: README.md's larger size, of 2 million lines spread at random over 2025 and 2026, 20 regions and
  100,000 products. The products are evenly in 1,000 categories, `c0` to `c999`, under one root, `all`.
  Load either eight agreements, one for each quarter, such as `T1,,all,,2025-Q1,500000`, or 8,000, one for
  each category and quarter, such as `A1,,c0,,2025-Q1,500`. Both cover each line just once. Ask for the years.
- Right: 200 for each report, and about the same times for both files. README.md offers this size, and a
  quarterly rebate is what agreements are for. Its times for agreements are at a smaller size, but it
  gives no limit that this passes.
- Seen:

  | Company-wide agreements | `/bridge`, one region | `/bridge`, the company | `/bridge/regions` |
  |-|-|-|-|
  | None | 2 s | 18 s | 50 s |
  | 8 | 37 s | 89 s | **504 after 120 s** |
  | 8,000 | **104 to 112 s** | **504 after 120 s** | **504 after 120 s** |

**2. Listing all the shares of one company-wide agreement takes 25 minutes.**
- Input: the ticket's size, of 800,000 lines spread at random over 2025 and 2026, 5,000 products under
  `all`, and 12 regions. Load `Y,,all,,2026,1000000`, and follow `next` through `GET /shares?agreement=Y`.
- Right: a minute or two. Tracing is what the ticket added this for, and one request that goes through
  every region's shares, with `product=p7`, takes 5 to 6 s. A regional agreement's pages take 0.3 s each.
- Seen: 1,519 s for 397 pages, which slow from 2.5 s to 5 s each. A quarter's agreement took 126 s for 98
  pages. The shares did add up to the amount.

**3. Agreements on 160,000 different products stop a report that takes 5 s with 140,000.**
- Input: one region, and 160,000 products with one line each on 2026-01-10. Each has an agreement of its
  own, such as `ap0,north,,p0,2026-Q1,1`. Ask for `/causes` for the years.
- Right: 200 in about 6 s. README.md allows about 200,000 products, and 400,000 agreements of one region.
- Seen: 504 after 120 s. With 100,000 such products and agreements it took 3.6 s, and with 140,000, 5.1 s.

### For the owner to decide
- **A manager can work out a company-wide amount, though it's hidden.** NOTES.md says that they'd have to
  learn it in some other way, but one late invoice of their own is enough. North sells 3,000.00 of tea
  and south 1,000.00, under `C1,,,tea,2026-02,200`, and north's manager sees a part of 150.00. North then
  loads 1,000.00 more, and the part is 160.00. Only an amount of 200.00, with 1,000.00 sold elsewhere,
  fits both. With two regions, that's south's sales, against rule 5. It needs the others' sales to stay
  the same meanwhile, as in a closed period. It follows from the ticket's split, so should rule 5 allow it?
- **Should an agreement for a period with no sales yet stop the company's reports?** `C2,,,tea,2026-Q4,200`,
  loaded early, gives 409 for 2025 against 2026 until its first sale. The ticket asks for that, and
  README.md warns of it.
- **Should `/shares` refuse a region that doesn't exist?** With `region=North` for `north`, an analyst gets
  200 and no shares, which looks like a region that earned nothing. A report gets 400 for the same slip.

## 2027-01-07, at 0e6ab20
I looked where the review above didn't, and found two more bugs. The code hasn't changed since, so its
three still stand. I saw no panic, and no wrong arithmetic.

### What I tried
- One very large region, 1,000 small ones, 200,000 products with an agreement, 40,000 regional agreements,
  and a new region and year that the database had no statistics for.
- Full 8 MiB files of short rows, for every load but regions. Those of lines, rebates and agreements were
  sent again with every number clashing.
- Twenty large loads at once, and twenty managers or twelve analysts at once on 2 million lines.
- Upgrading from the build before company-wide agreements. The reports, lists and shares that I compared
  were the same, and the old build then refused to start.
- Idempotency keys, uploads that break off, odd content types, JSON numbers, invisible characters in
  codes, and dropping the database's connections.
- Paging one row at a time over the longest codes, one list's `next` sent to another, and loading each
  list back as JSON.

### Bugs, worst first
**1. In a large region, ordinary agreements make reports and `/shares` fail with 507.**
- Input: README.md's 2 million lines and 100,000 products, spread at random over 2025 and 2026, but all
  in one region, `north`. The products are in 1,000 categories under `all`. Load one agreement for each
  July-to-June year: `F2024,north,all,,2024-07-01..2025-06-30,1000000`, and the same for 2025 and 2026.
- Right: 200. README.md allows a period across a year's end, about 200,000 products and 400,000
  agreements, and gives no limit on a region's lines. The ticket accepts a slower time for a lopsided
  region, but not a refusal.
- Seen, where each 507 says "ask for less at a time":

  | Agreements on `all` | Request | Reply |
  |-|-|-|
  | None | `/bridge` for the years | 200 in 9 s |
  | One for each calendar year | The same | 200 in 17 s |
  | The three above | Each of the three reports for the years | **507** |
  | One for `2025-01-01..2026-12-31` | `/bridge` for the years, or even for one day against the next | **507** |
  | One for `2026` | Its `/shares`, even with `product=p7&period=2026-03&limit=1` | **507** |

  In the last two rows, asking for less doesn't help. `/shares` worked with 1.4 million of those lines,
  and failed from 1.6 million. It also fails with just 5,000 products that each sell daily for 200 days
  of the agreement's year, and works for 160 days.

**2. An invoice number can end in a zero-width space, and the invoice is then counted twice.**
- Input: load the line `N1,1,2026-02-10,north,tea,100,1000`. Load it again with U+200B (zero width space)
  after `N1`, as text that's pasted from a web page can have. Then load it with U+FEFF (zero width
  no-break space, or a stray byte-order mark) before `N1`.
- Right: 400 `odd_code` for the last two, as U+00A0 gets, and February's sales stay at 1,000.00. NOTES.md
  says that a number "can't have any kind of space at either end".
- Seen: 200 each time, and sales of 2,000.00 and then 3,000.00, from three numbers that look the same.

### For the owner to decide
All but the last follow from rules in README.md or NOTES.md. None gives a warning. Tea costs 4.00.
- **Should a return be able to hide a price rise?** January sells 100 tea at 10.00, and takes back 150 of
  December's. February sells 100 at 12.00. Tea is then `launched`, for 1,100.00, with no price effect,
  though it was invoiced in both months.
- **Should a rebate on a small net quantity set the price?** January sells 100 tea, takes back 99, and has
  a rebate of 500.00. February sells 1,000, all at 10.00 as before. The profit rises by 6,494.00, and the
  top causes are a price effect of 500,000.00 and a volume effect of -493,506.00.
- **Should a column with no name be skipped when it has something in it?** If the header ends in a comma,
  the row `T,1,2026-02-10,north,tea,100,1,250.00` loads with an amount of 1.00, where 1,250.00 was meant.
- **Should a load say how many rows it replaced?** `1001,1,2026-02-10,north,cake,1,10` erases January's
  line 1 of invoice 1001, for 1,000.00 of tea, and the reply is the usual `{"loaded":1}`. And if a
  corrected invoice drops its first line and renumbers the second, that sale is counted twice.
- **Should an unknown query parameter be refused?** An analyst's `/bridge` with `Region=north` or
  `product=cake` gets 200 and the whole company's figures. Only `scope` shows that no filter was applied.
