# Notes

## Open questions about the spec
- **Is "launched" judged for a region or for the company?** It's judged for whatever the report
  covers. A product that reaches a new region is launched in that region's report, and not in the
  company's. So the regions' changes in profit add up to the company's, but a single effect only
  does so with the `between_regions` row, whose own effects add up to zero.
- **Where does a product go that was sold in neither period,** but has a late rebate or a return?
  The spec has no effect for it, so its change counts as dropped.
- **Can units of different products be added?** Volume assumes so. If one product is counted in
  grams and another in pallets, the split between volume and mix means little, though their sum is
  still right. Load quantities in comparable units.
- **Are rebates an effect of their own?** The spec doesn't list one, so they lower the price. Each
  belongs to one product, region and day. One for a whole customer has to be shared out first.

## Rules that must always hold
1. The effects add up to the change in profit, to the cent, for the company, a region, a category
   and a product.
2. When I drill down, the parts add up to the figure that I came from. No product is lost or
   counted twice.
3. A product that was sold in only one period is launched or dropped, and never has a price effect.
4. A period compared with itself gives all zeros.
5. A regional manager sees only their own region's figures, and changes nothing.
6. A file is loaded whole or not at all, and loading it again counts nothing twice.
7. A sale whose cost is unknown is never reported as pure profit.
