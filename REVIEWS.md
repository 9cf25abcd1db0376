# Reviews

Bugs 1 to 6 below have since been fixed. Bugs 7 and 8 are still open.

## 2027-01-08, of commit 24cc6ff

I read the code, and tried the built page in Chromium and in page tests: half cents, rounded thresholds, mixed units, tables as a spreadsheet copies them, odd references copied off the sheet's edges, reloading, Undo, setting work aside, two tabs and a 390-pixel screen. On 150 random formulas with worked-out thresholds, the unreachable and not reached marks, **Try it** and every click on a threshold agreed with a separate calculator. Of seven large formulas, the slowest edit took 2.5 s. I saw no panic. No real spreadsheet was at hand.

### Bugs, worst first

**1. A result is shown in the unit of a row or a branch that wasn't taken.** A percent is rounded to cents, money is shown as a percent, and pounds become dollars, with no warning. The result should be in the unit of the figure that was found or worked out. README.md says that worked-out money is shown to the cent, and that plain numbers and percents aren't rounded.

Below, LOOKUP stands for `VLOOKUP(C2,$M$2:$N$4,2,FALSE)`. Each table is pasted for M2:N4, with a tab in each row.

- Table A is Mileage `$0.655`, Fringe `28.5%`, FTE `0.625`.
- Table B is Fringe `28.5%`, Mileage `$0.655`, Cap `$5,000`.
- Table C is US `$100`, UK `£80`.

| Formula | Values | Right | The page shows |
|-|-|-|-|
| `=LOOKUP` | table A, C2 `Fringe` | 28.5%, as the lit branch says | $0.29 |
| `=LOOKUP` | table A, C2 `FTE` | 0.625 | $0.63, and the branch says "use $0.625" |
| `=LOOKUP` | table B, C2 `Cap` | $5,000 | 500000% |
| `=B2*LOOKUP` | table B, C2 `Mileage`, B2 `123` | $80.57, as in the ticket's case 5 | 80.565 |
| `=LOOKUP` | table C, C2 `UK` | £80 | $80 |
| `=IF(C2="UK",B2,D2)*0.12` | C2 `US`, B2 `£100`, D2 `$333.33` | $40.00 | £40.00 |
| `=IF(C2="Cost",B2*D2,D2)` | C2 `Rate`, B2 `$33,333.33`, D2 `12.5%` | 12.5% | $0.13 |
| `=IF(C2="Rate",D2,B2*D2)` | C2 `Amount`, B2 `$33,333.33`, D2 `12%` | $4,000.00 | 399999.96% |

Thresholds go the same way. With table B and B2 empty, `=IF(B2>VLOOKUP("Cap",$M$2:$N$4,2,FALSE),1,0)` says "When B2 is over 500000%", for $5,000.

**2. A table in Accounting format gives the wrong outcome, with no warning.** That format shows zero as `$-`, and a negative amount in parentheses. For `=IF(VLOOKUP(C2,$M$2:$N$3,2,FALSE)>0,"paid","unpaid")`, paste Staff `$25.00` and Volunteer `$-`, and type `Volunteer` in C2.

- Right: "unpaid", since that cell holds 0, and README.md says to paste the table as a spreadsheet copies it. Failing that, the page should say that it couldn't read the cell as a number.
- The page: the result is "paid", "Always, with these settings", and "unpaid" is marked "Not reached with these settings". The only clue is the quotation marks in "use “$-”". A row with `$ (5.00)` counts as over $0 too, though `($500)` in a value box does get a warning. `=B2*VLOOKUP(…)` gives #VALUE! for Volunteer, in place of $0.

**3. A share of a sum of money isn't shown as money, or to the cent.** In `=B2*C2/D2`, type `$10,000`, `$20,000` and `$60,000`. That's how an overhead pool is split by direct costs.

- Right: $3,333.33, by the ticket and README.md. `=B2*(C2/D2)` shows just that.
- The page: 3,333.33333333333. So does `=$M$2*B2/SUM($B$2:$B$9)`. With those amounts as settings, `=IF(B2>$M$2*$M$3/$M$4,1,0)` says "When B2 is over 3,333.33333333333" while B2 is empty.

### For the owner to decide

I saw each of these. They follow from limits that README.md gives, or look deliberate, but could hurt a user.

- **Explain my own can lose work for good.** It clears the names, settings and tables, and its Undo goes at the next paste, reload or **Show the example**. Unlike **Show the example**, it sets nothing aside.
- **A branch that can be reached is called Unreachable, if a defined name outside AND and OR is a range.** In `=IF(Costs>5000,SUM(IF(Costs<=5000,Costs,0)),0)`, outcome 2 is marked, and the page never asks about Costs.
- **Wildcards aren't read, and the page doesn't say so.** With a row for Federal, `=VLOOKUP("Fed*",$M$2:$N$4,2,FALSE)` gives #N/A, and that row is "Not reached".
- **A table's cells are read as typed values, with no warning.** The account code `0100` becomes 100, so `=VLOOKUP("0100",M2:N3,2,FALSE)` gives #N/A. `25.000 €` becomes €25, even for a formula with semicolons, so €500 falls in the tier for 100.000 €.
- **Binary fractions can cost a cent, with no warning.** `=(B2-C2)*0.1` with $33,000.25 and $32,500.20 is exactly $50.005, and shows $50.00. `=ROUNDDOWN(B2-C2,2)` with $33,000.20 and $32,500.20 shows $499.99. A spreadsheet may well do the same. README.md's example of a missed threshold does get its warning.
- **Money divided by a written number is always money.** `=B2/25000` with $9,135, meant as a share of a budget, shows $0.37 for 0.3654.

## 2027-01-08, second review, of commit 6072959

I looked where the review above didn't, on the built page in Chromium: Problems, Constants, the handover note, dates, cells that hold text, the guess at the formula's row, the slider by keys, and editing in the middle of a formula. I put 1,550 random formulas, some of them damaged, through the page. The 1,347 that it read also got odd values, settings and tables, and went through every tab. I saw no panic, though I didn't check their answers. Of eleven large formulas, the slowest took 9 s, with 750 comparisons. A pasted table of 30,000 rows survives a reload, and with one too big to store, the page says that it couldn't save. No real spreadsheet was at hand.

### Bugs, worst first

They're numbered on from those above.

**4. A table with ordinary dates gives the wrong outcome, with no warning.** It's like bug 2, but needs only a US sheet's default date format. For `=IF(VLOOKUP(C2,$M$2:$N$3,2,FALSE)>=DATE(2025,7,1),"open","closed")`, paste Ford `6/30/2025` and NSF `9/30/2025`, with a tab in each row, and type `Ford` in C2.

- Right: "closed", since June 30 is before July 1, and README.md says to paste the table as a spreadsheet copies it. Failing that, the page should say that it read the dates as text, as it does for `12/1/2025` in a value box.
- The page: the result is "open", "Always, with these settings". "closed" is marked "Not reached with these settings", and Problems says "It's impossible that Part A is before 2025-07-01".
- With the same table, `=IF(B2>VLOOKUP(C2,$M$2:$N$3,2,FALSE),"late","on time")` gives "on time" for Ford and `2025-12-01`. With the table's dates retyped as `2025-06-30` and `2025-09-30`, it gives "late".

**5. Problems misses a gap between two tests when a threshold itself falls in it.** In `=IF(B2<=25000,B2*0.15,IF(B2>25001,B2*0.1,0))`, a grant of $25,001 gets $0.

- Right: "Outcome 3 gets what slips between two tests". README.md says that Problems lists those amounts, and this gap is within its limits: at most 1, and at most a fiftieth of the upper threshold. The page does report the lesser gap between `<=24999` and `>=25000`, which no whole dollar falls in.
- The page: "No problems were found in its tests", and the note has no Problems. The tree does show where the amounts go.

It says the same with each of these pairs of tests.

| First test | Second test | What slips through |
|-|-|-|
| `B2<=24999` | `B2>25000` | $25,000 |
| `B2<=24999.99` | `B2>25000` | $25,000 |
| `B2<25000` | `B2>=25000.01` | $25,000 |
| `B2<25000` | `B2>25001` | $25,000 and $25,001 |
| `B2<=DATE(2025,6,30)` | `B2>DATE(2025,7,1)` | all of July 1 |
| `B2<=49%` | `B2>=50%` | 49.5% |

The last pair has no threshold in its gap, but it's README.md's own example of `<=49` and `>=50`, in percents. `<=74%` and `>=75%` are reported.

**6. A formula that has a catch-all TRUE is said to have no "otherwise".** Paste `=SWITCH(TRUE,B2>50000,B2*0.1,TRUE,B2*0.15)`.

- Right: two outcomes and no problem, as the page says of `=IFS(B2>50000,B2*0.1,TRUE,B2*0.15)`. The last test always passes.
- The page: a third outcome, #N/A, "When TRUE is not TRUE", with **Try it**. Problems and the note say "Outcome 3 was never written".
- `=IFS(B2>50000,B2*0.1,TRUE,B2*0.15,C2="Federal",B2*0.26)` has a real fault: a case was added after the catch-all, so 26% is never used. The page shows that branch as open, "When TRUE is not true", and its only problem is the false "Outcome 4 was never written".

**7. The values that lead to a branch leave out text, once the cell is also compared with a number.** In `=IF(C2=0,0,IF(C2="Federal",B2*0.26,B2*0.1))`, C2 is a funder, and `C2=0` skips empty rows. Type `State` in C2.

- Right: outcome 3 is for a C2 that's not 0 or “Federal”. Every other funder goes there, and README.md says that the tree has the values that lead to each branch.
- The page: "When C2 is under 0, or over 0", beside "Your values". Amounts says the same. With `Federal` in C2, **Try it** on outcome 3 types -1 for the funder. The result is right.
- For `=VLOOKUP(C2,$M$2:$N$4,2,FALSE)` with rows for Salaries, Travel and 6100, `Rent` gets no match "When C2 is under 6,100, or over 6,100".

**8. A number that isn't money is given a dollar sign.** `=B2+(C2-100)*0.655` pays for the miles over 100. Type `$10` in B2 and `150` in C2.

- Right: "C2 minus 100", as Constants has it, since C2 is a plain number.
- The page: "B2 plus (65.5% of (C2 minus $100))". The result, $42.75, is right.

### For the owner to decide

I saw each of these. They follow from limits that README.md gives, or look deliberate, but could hurt a user.

- **A wrong guess at the formula's row turns the copying advice upside down.** `=IF(B7>K2,B7*L2,B7*M2)`, in row 7, is taken to be in row 2. K2, L2 and M2 each get "Follows its row", and B7 "Drifts", with a button to anchor it. The row can be corrected, but the note lists only "B7 becomes B8", and doesn't say that it guessed a row.
- **Tests of the same XLOOKUP or CEILING aren't weighed against each other.** In `=IF(CEILING(B2,100)>100,1,IF(CEILING(B2,100)>200,2,3))`, outcome 2 is shown as open, for at most 100 and over 200 at once. README.md gives that limit for unfamiliar functions, but both are on its list of familiar ones.
- **An answer "from your sheet" stays when the cells that it reads change.** In `=B2*XLOOKUP(C2,M2:M9,N2:N9)`, give 26% for Federal, and then type `State` in C2. The result still uses 26%, with no reminder.
- **Spaces around pasted or typed text are dropped.** A table's `Federal `, with a space at its end, matches `Federal`, where the sheet would give #N/A. So the page hides that fault.
- **An empty cell that an IF picks counts as 0 in MIN.** `=MIN(B2*0.1,IF(C2="Federal",K2,K3))` gives $0 for `$1000` and `State` while K3 is empty. I believe that Excel skips that cell and gives $100, but couldn't check.
