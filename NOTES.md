# Notes

## Rules that must always hold
1. The effects add up to the change in profit, to the cent, for the company, a region, a category
   and a product.
2. When I drill down, the parts add up to the figure that I came from. No product is lost or
   counted twice.
3. A product that was sold in only one period is launched or dropped, and never has a price effect.
4. A period compared with itself gives all zeros.
5. A regional manager sees only their own region's figures, and changes nothing. The one exception is
   what they can work out from their own part of a company-wide agreement (see README.md).
6. A file is loaded whole or not at all, and sending an accepted file again changes nothing.
7. A sale whose cost is unknown is never reported as pure profit.
8. No load changes or adds to an invoice, a rebate or an agreement of another region or calendar year.
   For this, the whole company is a region of its own.
9. Nothing that I put in a query or a file is skipped, except blanks, an unnamed first column, and the
   columns that I name.
10. An agreement's shares, over all regions, add up to its amount, to the cent. However I cut its
    period into reports, no cent is lost or counted twice.
11. A share falls only on a covered product and day with sales above zero, and each split is within
    a cent of its exact proportion. That includes each region's part of a company-wide agreement.
12. No invisible character makes a second code or number.

## Other rules

### Figures
- There's one company and one currency, and a product costs the same in every region.
- Quantities of different products are added as loaded, so load them in comparable units.
- A return is a line with a negative quantity, and a credit note may have a quantity of zero.
- A rebate lowers the price, and isn't an effect of its own. A late rebate or a return counts on its own
  date, and is netted in that period however little is left. So it can set the price, make a product
  that was invoiced there count as not sold, or make one that sold in neither period count as dropped.
- A line costs its quantity times the unit cost in force on its date, rounded to a cent, with a half
  going away from zero. That includes a return. Each line is rounded as a ledger posts it, so
  10,000 single units at 0.0149 cost 100.00.
- The effects use the unit costs as they were loaded. What rounding the lines did to a product's
  profit, up to half a cent for each, is in volume. If the overall quantity didn't change it's in
  mix, and if the product's own didn't, it's in cost.
- Periods may overlap, differ in length, be empty or come in either order. Nothing is prorated.
- Both periods are shown in today's tree of categories, and a product may be at any level of it.
- A category's volume and mix are its share of the region's or the company's. So a product that sold
  the same while others grew has a volume effect, and a mix effect that cancels it.
- Causes are ranked by size, up or down. Volume is one cause, and the other effects are one for each
  product. Ties go by product code, with volume last, and within a product price comes before cost,
  and cost before mix.

### Shares
- An agreement is split by the lines' net amounts, before any rebate. So its shares don't depend on
  other agreements, and nor do they on a report's periods or category.
- A split rounds down, and the leftover cents go to the largest remainders. Ties go by region or
  product code, or to the earlier day. A negative amount is split as if positive, then negated.

### Refused reports and empty lists
- If a line with a quantity has no unit cost, reports on its region and period get 409
  `missing_cost`, whatever their category. The reply names up to 100 of the products.
- `missing_cost` in either period comes before `unshared_agreement`, which names the first 100
  agreements by number. `too_large` comes after that.
- A report on an unknown code gets 400. An analyst's list or `/shares` that's filtered by one lists
  nothing, as does their `/shares` for a region that the agreement isn't in.
- An unknown query parameter is refused even with no value. That comes before a 403 for the caller's
  role or region, and before any other fault in the query or the body.

### Loading and deleting
- Loading an invoice again keeps any of its lines that the new file lacks. Delete it first to lose them.
- A load says how many rows it read, and not how many of them replaced stored ones.
- A file is refused if it has a key twice, an unknown code, or more decimal places than its column.
- Spaces and tabs around a name in a CSV header aren't part of it. A name in `ignore` is taken as
  it's written, and `ignore` may be given more than once. A column whose name is repeated or has a
  comma can't be ignored, and must be renamed or removed. `own_column` applies to JSON too.
- `unknown_column` comes before `unnamed_column`, which names the first such line, and comes before any
  fault in a row's values.
- A code, or the number of an invoice, a rebate or an agreement, can't have any kind of space at
  either end, or a control character. Nor can it be `.` or `..`, or have one as a part beside `/`,
  `\` or `;`.
- A code with an invisible character that isn't stored gets `odd_code`, and not `unknown`, where a file,
  an account or a report refers to it. One that's stored can't be loaded again as a row's own code.
- A region, a category or a product that's in use can't be deleted.

### Accounts
- A manager has one region. To change it, or a role, delete the account and add another.
- A new token ends the account's last one. A deleted account or a replaced token gets 401, even for a
  request whose body was still arriving. One that has arrived and is being worked on may finish.
- The first admin's account can't be deleted or given a token (409). Only ADMIN_TOKEN signs in to it.
