# Price, volume and mix

Sales rose and profit fell, and the finance team has to say why. This HTTP service explains a change in
gross profit as the effects of price, cost, volume, product mix, and products launched or dropped.
Analysts load invoice lines, rebates, unit costs and a tree of products, which it keeps in Postgres.
Regional managers then compare two periods, drill into their own figures, and get a ranked list of the
biggest causes.

## A first report
You need Stet, curl, openssl, and Postgres 14 or later. Run these commands in one shell, from this folder.
The first ones build the service and start it at http://127.0.0.1:8080, on a development database.

    export ADMIN_TOKEN=$(openssl rand -hex 16)
    stet run &
    until curl -sf -o /dev/null 127.0.0.1:8080/healthz; do sleep 1; done

Load two months of sales, as the admin:

    api() { curl -s -H "Authorization: Bearer ${TOKEN:-$ADMIN_TOKEN}" "127.0.0.1:8080/$@"; echo; }
    load() { to=$1; shift; printf '%s\n' "$@" | api $to -H 'Content-Type: text/csv' --data-binary @-; }

    load regions code,name north,North
    load categories code,name,parent drink,Drinks, hot,Hot,drink
    load products code,name,category coffee,Coffee,hot tea,Tea,hot
    load unit-costs product,valid_from,cost coffee,2026-01-01,4 coffee,2026-02-01,4.50 tea,2026-01-01,18
    load invoice-lines invoice,line,date,region,product,quantity,amount \
      N1,1,2026-01-10,north,coffee,100,1000 N1,2,2026-01-10,north,tea,100,2000 \
      N2,1,2026-02-10,north,coffee,60,660 N2,2,2026-02-10,north,tea,160,3200
    load rebates rebate,date,region,product,amount R1,2026-02-28,north,tea,160

Then add a manager, and ask as them:

    api accounts --json '{"name": "Mo", "role": "manager", "region": "north"}'
    TOKEN=$(api accounts/2/token -X POST | cut -d'"' -f4)
    api 'causes?base=2026-01&current=2026-02&limit=2'

Sales rose by 860.00 and profit fell by 250.00, mostly because less of the blend was coffee. The reply
is one line, which is broken up here:

    {"scope": {"base": "2026-01-01..2026-01-31", "current": "2026-02-01..2026-02-28", "region": "north"},
     "total": {
       "base_cents": {"sales": 300000, "rebates": 0, "cost": 220000, "profit": 80000},
       "current_cents": {"sales": 386000, "rebates": 16000, "cost": 315000, "profit": 55000},
       "change_cents": -25000,
       "effects_cents": {"price": -10000, "cost": -3000, "volume": 8000, "mix": -20000, "launched": 0, "dropped": 0}},
     "causes": [
       {"effect": "mix", "product": "coffee", "name": "Coffee", "cents": -30000},
       {"effect": "price", "product": "tea", "name": "Tea", "cents": -16000}],
     "rest_cents": 21000}

As the admin again, give 686.00 back on the quarter's hot drinks, and see where coffee's part falls:

    unset TOKEN
    load agreements agreement,region,category,product,period,amount A1,north,hot,,2026-Q1,686
    api 'shares?agreement=A1&product=coffee'

    {"items": [{"region": "north", "product": "coffee", "date": "2026-01-10", "cents": 10000},
               {"region": "north", "product": "coffee", "date": "2026-02-10", "cents": 6600}]}

With tea's part, January's rebates rise by 300.00 and February's by 386.00, in every report.

When you're done, `kill $!` stops the service.

## Reports
Each report takes `base` and `current`, which are periods such as `2026`, `2026-Q1`, `2026-03` or
`2026-03-01..2026-03-15` (both days included). It may also take `region` and `category`. Money in a
report is in whole cents.

| Route | Beside the `total`, it has |
|-|-|
| `GET /bridge` | The same figures for the `categories` and `products` one level down |
| `GET /bridge/regions` | The same figures for the `regions`, and `between_regions_cents` |
| `GET /causes` | The biggest `causes` (5, or a `limit` of up to 100), and `rest_cents` for the others |

Take a product with quantity q, price p (after rebates) and unit cost c, where 0 is the base period
and 1 the current one. Q is the quantity of all the products that sold in both periods, in the
region or the company. An effect is positive if it raised the profit.

| Effect | For a product that sold in both periods |
|-|-|
| volume | (q0 × Q1/Q0 − q0) × (p0 − c0) |
| mix | (q1 − q0 × Q1/Q0) × (p0 − c0) |
| price | q1 × (p1 − p0) |
| cost | q1 × (c0 − c1) |

A product sold in a period if its quantity there, net of returns, is above zero. If it didn't sell in
both, its whole change is `launched` if it sold in the current one, and otherwise `dropped`. A
category is the sum of its products. Each region is explained by itself, so what's launched there may
be volume and mix for the company. `between_regions_cents` holds that difference, and adds up to zero.

## Loading
Analysts POST a `text/csv` file with a header row, or a JSON array. A file is saved whole or not at all,
and a row replaces the stored one that has its key, shown here in bold. Load them in this order.

| POST or GET | Columns | DELETE |
|-|-|-|
| `/regions` | **code**, name | `/regions/CODE` |
| `/categories` | **code**, name, parent (empty for a root) | `/categories/CODE` |
| `/products` | **code**, name, category | `/products/CODE` |
| `/unit-costs` | **product**, **valid_from**, cost (6 places) | `/unit-costs/PRODUCT/DAY` |
| `/invoice-lines` | **invoice**, **line**, date, region, product, quantity (3 places), amount (2 places, for the whole line) | `/invoices/INVOICE` |
| `/rebates` | **rebate**, date, region, product, amount | `/rebates/REBATE` |
| `/agreements` | **agreement**, region (empty for the whole company), category, product (fill just one of those two), period, amount | `/agreements/NUMBER` |

### Columns
A CSV column that the route doesn't know gets 400 `unknown_column`, which names the leftmost. To skip
an export's spare columns, name them, as in `POST /invoice-lines?ignore=customer,salesperson`. Names
match exactly, including case. Naming one that the file lacks is harmless, and naming one of the
route's own gets 400 `own_column`. JSON refuses an unknown field, whatever `ignore` says.

A cell in a column with no name may hold only spaces and tabs. Anything else gets 400 `unnamed_column`,
with its line, whatever `ignore` says. It's often the rest of an unquoted `1,250.00`. An unnamed first
column, where exports put row numbers, is skipped.

### Codes and numbers
A code or a number gets 400 `odd_code` if it has an invisible character, such as a zero-width space or
any other that Unicode calls default ignorable. Names may have them, and a CSV file may begin with a
byte-order mark. Those that an earlier version stored can still be listed, reported, referred to and
deleted. Visible characters that look alike are still different, such as a Latin and a Cyrillic `A`, or
two kinds of space inside a code.

An invoice number, with all of its lines, belongs to one region and one calendar year. So does a
rebate number, and an agreement's, whose year is the one that its period starts in. The three are
numbered separately. If your numbers start again each year or in each region, put the year or the
region in front, as in `2026-1001`. **A number that's reused within one region and calendar year is
taken as a correction,** and replaces the row that has its key.
- A file that would give a number a second region gets 409 `other_region`. Otherwise, one that would
  give it a second year gets 409 `other_year`. The reply names such a number. Any 400 comes first.
- For an agreement, the whole company counts as a region of its own.
- A date can be corrected within its year. To move a number, delete it first.
- A number that an earlier version stored in several regions or years is still listed and reported.
  Loading it gets 409 until it's deleted, which removes all of its lines.

## Agreements
An agreement is one rebate for a region's sales in a period, of a product or of all that are below a
category. The period is written as in a report, and may cross a year's end. The amount is split among
the products whose net sales are above zero, in proportion to those sales. Each product's part is then
split among its days in the same way. NOTES.md has the rounding. Each share counts as a rebate for its
product, region and day in reports, though `GET /rebates` doesn't list it. Shares are worked out for
each request, from today's sales and tree, so a late invoice or a moved product changes them for the
whole period.

Leave the region empty, and the agreement covers the whole company. Its amount is first split among the
regions, by their sales of the covered products, counting only those whose sales there are above zero.
Each region's part is then shared as its own agreement would be. So a late invoice in one region
changes the others' parts too.

An agreement loads even if no product that it covers has sales above zero. Until one does, its shares
get 409 `unshared_agreement`. So does any report on its region or the company, whatever its category,
if either of its periods overlaps the agreement's. Loading next quarter's agreement early therefore
stops this year's reports until its first sale.

A company-wide agreement only stops the company's reports and its shares for all regions, until any
region has such a sale. A region that has none gets its reports and an empty list of shares, whatever
the others sold, and whether its manager asks or an analyst gives `region`.

## Lists
A GET of any path that loads a file lists what's stored there. `GET /shares?agreement=NUMBER` lists an
agreement's shares that aren't zero, by region, product and date, and an unknown number gets 404. Each
list gives a page of `items`, and a `next` to send as `after`. A `limit` makes the page shorter.

| List | It can be filtered by |
|-|-|
| `/invoice-lines`, `/rebates` and `/shares` | `region`, `product` and `period` |
| `/agreements` | `region`, and `period`, which matches any overlap |
| `/unit-costs` | `product` |

A company-wide agreement is listed under every region, with no `region` of its own.

## Query parameters
On every route, a query parameter that the route doesn't take gets 400 `unknown_parameter`, which names
the leftmost, and nothing changes. Names match exactly, including case. A bad token gets 401 first.
`/healthz` is the exception, and needs no token.

## Roles and accounts
A caller sends their token as `Authorization: Bearer TOKEN`. ADMIN_TOKEN is the first admin's.

- **Managers** get the reports for their own region, and 403 if they ask for another. They can list the
  regions, categories and products, and their own region's lines, rebates, agreements and shares. The
  shares of another region's agreement get 404, as if it didn't exist.
- **Analysts** can load, list and delete all of the data, and report on any region or the company.
- **Admins** can do what analysts can. They also have `GET /accounts`, `POST /accounts` (with the role
  `manager`, `analyst` or `admin`), `POST /accounts/ID/token` and `DELETE /accounts/ID`.

A manager sees a company-wide agreement without its `amount`, and gets only their own region's shares of
it. But from how their own part moves as their sales change, they can work out that amount and the other
regions' total sales under it. That's accepted.

## Deploying
`stet release` builds a program in out/ that uses the database in DATABASE_URL. HOST and PORT say where
it listens, and HOSTS lists the names that it answers to.

Stop any older build before you start this one. Invoices that it loads or deletes after the migration
aren't tracked, and its reports leave out agreements, or just the company-wide ones.

## Limits and times
- A file may have up to 8 MiB, and a page of a list has up to 1,000 items.
- An amount, a quantity or a unit cost may be up to a trillion, and only a cost can't be negative. A
  report with a figure of over 90 trillion gets 422 `too_large`.
- A report or a page of shares may use 512 MiB. It may take two minutes, and then gets 504.
- A report can have about 500,000 products, whatever its category. One with 600,000 gets 507.
- A period can overlap about a million agreements of one region, and a report with 1.2 million gets
  507. Agreements on 160,000 separate products take a few seconds, and more haven't been tried.
- An agreement is shared over its whole period, however little you ask for. With the two-year one in
  the last table below, one day against the next takes 12 to 20 s. At about 9 million lines in its
  region, `/bridge` runs out of time, and the table of regions does at about half as many.
- Even one company-wide agreement makes a region's report read every region's sales under it.
- Each page of `/shares` works the agreement out again, which takes seconds for a yearly company-wide
  one. So paging through all of its shares takes many minutes, or hours with 2 million lines.
  Filter them.

All of these times are on four cores, and each report compares one year with another. Loading 200,000
lines takes about 6 s.

The first table has single runs, with 800,000 lines over two years, 5,000 products and 12 regions of
equal size. slow/agreements.py measures them.

| Quarterly agreements | One region | The company | The table of regions |
|-|-|-|-|
| None | 0.4 s | 3 s | 7 s |
| 1,000, each on a tenth of the products | 1 s | 10 s | 17 s |
| 1,000, each on every product and partly in each year | 1 s | 11 s | 21 s |
| 1,000 company-wide, each on a tenth of the products | 4 s | 12 s | 20 s |
| 1,000 company-wide, each on every product and partly in each year | 5 s | 40 s | 80 s |

A region with over half of those lines, and all 1,000 agreements on every product, takes 6 s, or 15 s
if they all cross the year's end.

The other two are for 2 million lines and 100,000 products in 1,000 categories. Each range runs from a
quiet machine to a busy one. slow/twenty_regions.py and slow/one_region.py measure them.

| In 20 regions, with company-wide agreements | One region | The company | The table of regions |
|-|-|-|-|
| None | 1 s | 9 s | 25 to 45 s |
| 8, each on every product for a quarter | 8 to 12 s | 23 to 45 s | 47 to 80 s |
| 8,000, each on a category for a quarter | 8 to 15 s | 22 to 40 s | 48 to 83 s |

| All in one region, with agreements on every product | `/bridge` | The table of regions | A page of shares |
|-|-|-|-|
| None | 9 to 15 s | | |
| Three, each from July to June | 17 to 30 s | 35 to 45 s | 5 s |
| One for both years | 22 to 30 s | 45 to 65 s | 6 to 9 s |

## What's proved
A report's proofs start from each product's totals and the list of categories, as the SQL returns them,
and end at the reply, before it's written as JSON. They hold for every report that you get. They don't
say that you'll get one: a request may still be refused, or run out of time.

**The effects.** These hold for each of the three reports.
- The six effects add up to the change in profit, to the cent, in every total and every row.
- Each product is reported with its own totals, on the right side, for the periods and the region
  that were asked for.
- A product that sold in only one period is all launched or all dropped, with no price effect.
- A period compared with itself gives a change and effects of zero everywhere, and no causes.
- A product's price effect is within half a cent of its formula, cost within one and volume within
  one and a half, apart from what rounding each line's cost did to the profit (see NOTES.md).
- Price, cost, volume and mix are each exactly zero if what they measure didn't change. The
  exception is cost, when the same quantity was split into lines that round differently.

**Drilling down.** These hold for sales, rebates, cost, profit, the change and each effect.
- A level lists just the categories and products that are directly in it, each once, and its total
  is their sum. (The SQL leaves out a product with no line or rebate in either period.)
- A category's row is the sum of all the products below it, at any depth. It equals the total that
  you get by drilling into it, and the total in its `/causes`.
- The total at the top is the sum of all the products.
- A region's row is the sum of that region's products.

**Causes.** These hold for `/causes`.
- Each listed cause is the effect that it names of the product that it names, or the whole volume.
  None is zero, and none is listed twice.
- They're the biggest, in order, with ties as NOTES.md gives them. The list is only shorter than the
  limit if there are no others.
- They and `rest_cents` add up to the change.

**Agreements.** Each step below is proved by itself, for the sales that it's given. The code that joins
the steps is only tested: that each gets the right sales and amount, that no region or agreement is
missed or counted twice, and that `/shares` lists the result. So it's only tested that the shares you
see in a list or a report add up to the amount.
- Under a company-wide agreement, a region's weight is its total sales of the covered products,
  counting only those whose sales there are above zero.
- The regions' parts add up to the amount, to the cent. Each keeps the agreement's products and period.
- In a region, shares fall only on covered products whose sales in the period are above zero, and only
  on days in that period with sales above zero.
- A region's shares add up to its agreement's amount, or to its part of a company-wide one, to the cent.
- Each split, among regions, products or days, is within a cent of its exact proportions.
- Among regions, the leftover cents go to the largest remainders. Products and days use the same proved
  function, but that they do is only tested. So is that ties go by code or to the earlier day.
- Counting an agreement in a period adds to each product just its shares that are dated in it. Cutting
  the period in two loses no cent, and counts none twice.
- No report is given once it finds an agreement with nothing to share over.

**Loading and access.** No proof can see what a statement does in the database.
- A load only succeeds if it sent the database every row that it read from the file. For invoice lines,
  rebates and agreements, the database also has to confirm that it wrote that many.
- The check behind `other_region` and `other_year` finds a clash just when a number has two regions or
  years among the rows that it's given. It puts regions first, and names a number that clashes in that
  way. That it's given the right rows, and that a load can't overwrite a stored number of another
  region or year, are only tested.
- A load of categories only succeeds if the tree that it then reads back has no loop. That check
  always ends, and refuses no tree that's sound.
- A manager's report or list is always set to their own region, never to another or to the company.
  That the SQL then keeps to that region, and hides a company-wide agreement's amount, is only tested.
- No report is given once the SQL finds a sale with no unit cost. Finding those is only tested.

The compiler also checks that the app's only writes are in the handlers listed in src/main.stet. A
manager's request does read other regions' sales, to split a company-wide agreement, and the compiler
checks that only the function which weighs the regions uses that access.

## What's checked as it runs
- The database refuses any commit that leaves a loop of categories, two rows with one key, or a row
  whose region, category or product doesn't exist. It also refuses a token for the first admin, and
  an agreement with both a category and a product, or neither.
- `/bridge/regions` checks on every call that the regions' sales, rebates and cost add up to the
  total's. Given that, their effects are proved to add up too, with `between_regions_cents`.
- Every report checks that the tree has no loop, and both `/bridge` routes that each product's
  category is in it. They fail with 500 rather than leave a product out.

## What's only tested
Tests check each of these, and no proof does.
- The SQL gives one row for each product with the right totals, finds missing costs, keeps to a
  region, and replaces a stored row with the file's.
- A load that's refused or cut short saves nothing, and sending a file again changes nothing. Every
  kind of file is refused and sent again, and invoice lines are also tried with crashes and overlapping
  callers.
- No load changes or adds to a number of another region or year. For invoices and rebates that's
  compared with a plain model, and tried with files sent at once, beside a delete, and on an earlier
  version's data. Agreements are tried with examples, and with files sent at once.
- A large region's sales and shares come out the same when they're taken in batches.
- Shares follow loads, corrections and deletes, and `/shares` pages and filters them.
- Every route either reads a query parameter or refuses it.
- Nothing in a file is skipped, except blanks, an unnamed first column and what `ignore` names.
- Each role can do only what it should. No reply or refusal tells a manager about another region's
  figures, except as those move their own part of a company-wide agreement.
- Every route refuses a deleted account or a replaced token, even as its body arrives.
- Any code that loads can be deleted, and has no invisible character.
- Periods and files are read correctly, and JSON is written correctly. Ordinary figures are never
  refused as too large.

test/model.py compares every report, and every agreement's shares, with a plain model in exact fractions.
`stet prove` checks the proofs, and `stet test --scripts` runs the tests.
