# Reviews

## 2027-01-08, of commit 24cc6ff

I read the code, and tried the built page in Chromium and in page tests: half cents, rounded thresholds, mixed units, tables as a spreadsheet copies them, odd references copied off the sheet's edges, reloading, Undo, setting work aside, two tabs and a 390-pixel screen. On 150 random formulas with worked-out thresholds, the unreachable and not reached marks, **Try it** and every click on a threshold agreed with a separate calculator. Of seven large formulas, the slowest edit took 2.5 s. I saw no panic. No real spreadsheet was at hand.

### Bugs, worst first

**1. A result is shown in the unit of a row or a branch that wasn't taken.** A percent is rounded to cents, money is shown as a percent, and pounds become dollars, with no warning. The result should be in the unit of the figure that was found or worked out. README.md says that worked-out money is shown to the cent, and that plain numbers and percents aren't rounded.

Below, LOOKUP stands for `VLOOKUP(C2,$M$2:$N$4,2,FALSE)`. Each table is pasted for M2:N4, with a tab in each row.

- Table A is Mileage `$0.655`, Fringe `28.5%`, FTE `0.625`.
- Table B is Fringe `28.5%`, Mileage `$0.655`, Cap `$5,000`.
- Table C is US `$100`, UK `£80`.

| Formula | Values | Right | The page shows |
|-|-|-|-|
| `=LOOKUP` | table A, C2 `Fringe` | 28.5%, as the lit branch says | $0.29 |
| `=LOOKUP` | table A, C2 `FTE` | 0.625 | $0.63, and the branch says "use $0.625" |
| `=LOOKUP` | table B, C2 `Cap` | $5,000 | 500000% |
| `=B2*LOOKUP` | table B, C2 `Mileage`, B2 `123` | $80.57, as in the ticket's case 5 | 80.565 |
| `=LOOKUP` | table C, C2 `UK` | £80 | $80 |
| `=IF(C2="UK",B2,D2)*0.12` | C2 `US`, B2 `£100`, D2 `$333.33` | $40.00 | £40.00 |
| `=IF(C2="Cost",B2*D2,D2)` | C2 `Rate`, B2 `$33,333.33`, D2 `12.5%` | 12.5% | $0.13 |
| `=IF(C2="Rate",D2,B2*D2)` | C2 `Amount`, B2 `$33,333.33`, D2 `12%` | $4,000.00 | 399999.96% |

Thresholds go the same way. With table B and B2 empty, `=IF(B2>VLOOKUP("Cap",$M$2:$N$4,2,FALSE),1,0)` says "When B2 is over 500000%", for $5,000.

**2. A table in Accounting format gives the wrong outcome, with no warning.** That format shows zero as `$-`, and a negative amount in parentheses. For `=IF(VLOOKUP(C2,$M$2:$N$3,2,FALSE)>0,"paid","unpaid")`, paste Staff `$25.00` and Volunteer `$-`, and type `Volunteer` in C2.

- Right: "unpaid", since that cell holds 0, and README.md says to paste the table as a spreadsheet copies it. Failing that, the page should say that it couldn't read the cell as a number.
- The page: the result is "paid", "Always, with these settings", and "unpaid" is marked "Not reached with these settings". The only clue is the quotation marks in "use “$-”". A row with `$ (5.00)` counts as over $0 too, though `($500)` in a value box does get a warning. `=B2*VLOOKUP(…)` gives #VALUE! for Volunteer, in place of $0.

**3. A share of a sum of money isn't shown as money, or to the cent.** In `=B2*C2/D2`, type `$10,000`, `$20,000` and `$60,000`. That's how an overhead pool is split by direct costs.

- Right: $3,333.33, by the ticket and README.md. `=B2*(C2/D2)` shows just that.
- The page: 3,333.33333333333. So does `=$M$2*B2/SUM($B$2:$B$9)`. With those amounts as settings, `=IF(B2>$M$2*$M$3/$M$4,1,0)` says "When B2 is over 3,333.33333333333" while B2 is empty.

### For the owner to decide

I saw each of these. They follow from limits that README.md gives, or look deliberate, but could hurt a user.

- **Explain my own can lose work for good.** It clears the names, settings and tables, and its Undo goes at the next paste, reload or **Show the example**. Unlike **Show the example**, it sets nothing aside.
- **A branch that can be reached is called Unreachable, if a defined name outside AND and OR is a range.** In `=IF(Costs>5000,SUM(IF(Costs<=5000,Costs,0)),0)`, outcome 2 is marked, and the page never asks about Costs.
- **Wildcards aren't read, and the page doesn't say so.** With a row for Federal, `=VLOOKUP("Fed*",$M$2:$N$4,2,FALSE)` gives #N/A, and that row is "Not reached".
- **A table's cells are read as typed values, with no warning.** The account code `0100` becomes 100, so `=VLOOKUP("0100",M2:N3,2,FALSE)` gives #N/A. `25.000 €` becomes €25, even for a formula with semicolons, so €500 falls in the tier for 100.000 €.
- **Binary fractions can cost a cent, with no warning.** `=(B2-C2)*0.1` with $33,000.25 and $32,500.20 is exactly $50.005, and shows $50.00. `=ROUNDDOWN(B2-C2,2)` with $33,000.20 and $32,500.20 shows $499.99. A spreadsheet may well do the same. README.md's example of a missed threshold does get its warning.
- **Money divided by a written number is always money.** `=B2/25000` with $9,135, meant as a share of a budget, shows $0.37 for 0.3654.
