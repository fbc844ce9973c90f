# Tax for an invented group of 2,000 companies. Amounts are in pence, and rates are in hundredths of
# a percent.

figure invoice[2000, 12, 25]  # by company, month and number
figure expenses[2000]
figure is_exempt[2000]
figure vat_standard_rate
figure vat_cap
figure small_group_rate
figure large_group_rate
figure large_group_threshold

formula turnover(company) = sum(month in 0..12, sum(n in 0..25, invoice[company, month, n]))
formula group_turnover() = sum(company in 0..2000, turnover(company))

# Every invoice feeds into this rate, and every company's tax uses it.
formula tax_rate() =
  if group_turnover() > large_group_threshold then large_group_rate else small_group_rate

formula profit(company) = max(turnover(company) - expenses[company], 0)
formula profit_tax(company) =
  if is_exempt[company] then 0 else scale(profit(company), tax_rate(), 10_000, down)

# VAT is rounded on each invoice.
formula vat_rate() = min(vat_standard_rate, vat_cap)
formula invoice_vat(company, month, n) =
  scale(invoice[company, month, n], vat_rate(), 10_000, half_up)
formula vat(company) = sum(month in 0..12, sum(n in 0..25, invoice_vat(company, month, n)))

formula bill(company) = profit_tax(company) + vat(company)
formula group_bill() = sum(company in 0..2000, bill(company))
