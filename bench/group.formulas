# Ten years of tax for an invented group of 2,000 companies. Amounts are in pence, tax rates and
# shares are in hundredths of a percent, and exchange rates are in millionths.

figure entry[2000, 10, 36]  # by company, year and number, with three in each month
figure exchange_rate[10, 12]
figure assets[2000]
figure elects[2000, 10]
figure allowance_cap[10]
figure threshold[10]
figure tax_rate[10, 2]  # for a group that's under the threshold, and for one that's over it
figure share_held[2000]

formula converted(company, year, n) =
  scale(entry[company, year, n], exchange_rate[year, n / 3], 1_000_000, half_even)
formula trading(company, year) = sum(n in 0..36, converted(company, year, n))
formula allowance(company, year) =
  min(scale(assets[company], 1800, 10_000, down), allowance_cap[year])
formula profit(company, year) =
  trading(company, year) - (if elects[company, year] then allowance(company, year) else 0)

formula loss_brought_forward(company, year) =
  if year == 0 then 0
  else max(loss_brought_forward(company, year - 1) - profit(company, year - 1), 0)
formula taxable(company, year) =
  max(profit(company, year) - loss_brought_forward(company, year), 0)

# Company 0 heads the group, and the subsidiaries of company c are 5c + 1 to 5c + 5.
formula group_profit(year) = sum(company in 0..2000, profit(company, year))
formula rate(company, year) =
  if company > 0 then rate((company - 1) / 5, year)
  else if group_profit(year) > threshold[year] then tax_rate[year, 1]
  else tax_rate[year, 0]

formula tax(company, year) = scale(taxable(company, year), rate(company, year), 10_000, down)
formula bill(company) = sum(year in 0..10, tax(company, year))

formula consolidated(company) =
  bill(company) + sum(owned in 5 * company + 1..min(5 * company + 6, 2000),
    scale(consolidated(owned), share_held[owned], 10_000, half_up))
formula group_total() = consolidated(0)
